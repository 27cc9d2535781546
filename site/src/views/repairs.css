button.under-way { border-color: var(--test); color: var(--test); opacity: 1 }
.news { display: flex; align-items: center; justify-content: space-between; min-height: 1.5em }
.finished { font-weight: 600 }
