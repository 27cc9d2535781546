.console { max-width: 1560px; margin: 0 auto; padding: 0 20px 32px; background: none }
