// A service call, from the trainee's arrival until they sign off or their time runs out. It has no
// clock and no chance of its own, so it goes by nothing but its job and what's done at each minute.
import ./controller { Ignored }
import ./faults { Kind }
import ./jobs { Job }
import ./places { Place }
import ./session { Session }
import ./work { DamperTest, Work, WorkKind }

// This is 14:30.
pub const deadline_minute = 390

pub type Action =
  | test(DamperTest, Place)
  | repair(Kind, Place)
  | exclude(Place, Bool)
  | ignore(Ignored)

pub data LogEntry { minute: Size, action: Action }

// Whether the work that began with this entry has had all its minutes. A setting takes none.
pub fn LogEntry.is_finished_by(self, now: Size) -> Bool {
  match @action {
    :test(test, _) => now >= @minute + WorkKind.testing(test).minutes()
    :repair(_, _) => now >= @minute + WorkKind.repairing.minutes()
    :exclude(_, _) | :ignore(_) => true
  }
}

pub data Repair { began: Size, kind: Kind, place: Place }

pub fn Repair.log_entry(self) -> LogEntry {
  LogEntry { minute: @began, action: :repair(@kind, @place) }
}

// `repair` is the one that's under way.
pub type ServiceCall {
  pub readonly job: Job,
  pub readonly session: Session,
  pub readonly wasted_on_arrival: Int,
  pub readonly log: List<LogEntry> = [],
  pub readonly repair: Repair? = none,
  pub readonly needless: List<Repair> = [],
  pub readonly is_over: Bool = false,
}
  // The call never runs past 14:30, and leaves no work under way when it ends.
  claim 150 <= @session.floor.minute <= 390 and (@session.floor.minute < 390 or @is_over)
  claim if @is_over { @session.floor.work is none }
  // The lowest pressure stays at 60 Pa throughout.
  claim @session.floor.controller.lowest == 60
  // A repair holds its own room's damper for its 30 minutes, and so no test runs meanwhile.
  claim match @repair {
    some(repair) => @session.floor.work is some(work)
      and work.kind == :repairing
      and work.place == repair.place
      and work.minutes_done == @session.floor.minute - repair.began
      and work.minutes_done < 30
      and @log.has(LogEntry { minute: repair.began, action: :repair(repair.kind, repair.place) })
    none => @session.floor.work?.kind != :repairing
  }
  // The faults are the job's, and one goes only 30 minutes after the right repair in its room
  // began.
  claim every place: Place {
    fault = @session.floor.room(place).fault
    fault == @job.faults.get(place)
      or (fault is none and was_mended(@job, place, @log, @session.floor.minute))
  }
  // Nothing changes once it's over, and only time can make a repair needless.
  claim every method {
    identical(@job, old @job) and @wasted_on_arrival == old @wasted_on_arrival
  }
  claim every method {
    if old @is_over { identical(self, old self) }
  }
  claim every method except [run, advance] { @needless == old @needless }

pub spec fn was_mended(job: Job, place: Place, log: [LogEntry], now: Int) -> Bool {
  job.faults.get(place) is some(fault)
    and log.any(entry => entry.action == :repair(fault.kind(), place) and entry.minute + 30 <= now)
}

pub fn ServiceCall.new(take job: Job) -> ServiceCall {
  claim result.job == job and result.session.floor.minute == 150 and not result.is_over
  claim result.log.is_empty() and result.needless.is_empty()

  session = job.session()
  ServiceCall { wasted_on_arrival: session.wasted_watt_minutes, job, session }
}

pub fn ServiceCall.is_busy(self) -> Bool { @session.floor.work is not none }

// Work has to wait for the work before it, and a setting that stays the same is no change.
fn ServiceCall.allows(self, action: Action) -> Bool {
  not @is_over and match action {
    :test(_, _) | :repair(_, _) => not @is_busy()
    :exclude(place, is_excluded) => is_excluded != @session.floor.is_excluded(place)
    :ignore(count) => count != @session.floor.controller.ignored
  }
}

pub fn ServiceCall.act(edit self, action: Action) {
  // All that takes effect is logged, at its own minute.
  spec before = old @session.floor
  claim identical(self, old self) or @log == old @log + [LogEntry { minute: before.minute, action }]

  // One repair or test runs at a time, and the settings can be changed meanwhile.
  claim if before.work is not none {
    @session.floor.work == before.work and @repair == old @repair
  }

  claim @is_over or match action {
    :test(test, place) =>
      before.work is not none or @session.floor.work == Work(:testing(test), place)
    :repair(kind, place) => before.work is not none
      or @repair == Repair { began: before.minute, kind, place }
    :exclude(place, is_excluded) => @session.floor.is_excluded(place) == is_excluded
    :ignore(count) => @session.floor.controller.ignored == count
  }

  if not @allows(action) { return }
  minute = @session.floor.minute
  @log.push(LogEntry { minute, action })
  match action {
    :test(test, place) => @session.start_test(test, place)
    :repair(kind, place) => {
      @session.start_repair(place)
      @repair = Repair { began: minute, kind, place }
    }
    :exclude(place, is_excluded) => @session.set_excluded(place, is_excluded)
    :ignore(count) => @session.set_ignored(count)
  }
}

pub fn ServiceCall.run(edit self, minutes: Size) {
  claim if not old @is_over {
    @session.floor.minute == min(old @session.floor.minute + minutes, 390)
      and @is_over == (@session.floor.minute == 390)
  }

  for _ in 0..minutes { @advance() }
}

fn ServiceCall.advance(edit self) {
  spec before = old @session.floor
  claim if not old @is_over {
    @session.floor.minute == before.minute + 1 and @is_over == (@session.floor.minute == 390)
  }

  // When a repair's time is up, its room's fault goes if it's of that kind, and otherwise the
  // repair was needless. That holds at 14:30 too. Until then it changes no fault, and isn't judged.
  claim if old @repair is some(repair) and @session.floor.minute == repair.began + 30 {
    fault = before.room(repair.place).fault
    @repair is none
      and if fault?.kind() == repair.kind {
        @session.floor.room(repair.place).fault is none and @needless == old @needless
      } else {
        @session.floor.room(repair.place).fault == fault and @needless == old @needless + [repair]
      }
  } else {
    @needless == old @needless
      and (@is_over or @repair == old @repair)
      and every place: Place { @session.floor.room(place).fault == before.room(place).fault }
  }

  if @is_over { return }
  @session.run(1)
  if @repair is some(repair) and repair.log_entry().is_finished_by(@session.floor.minute) {
    if not @session.finish_repair(repair.place, repair.kind) { @needless.push(repair) }
    @repair = none
  }

  if @session.floor.minute == deadline_minute {
    @session.drop_work()
    @repair = none
    @is_over = true
  }
}

pub fn ServiceCall.sign_off(edit self) {
  claim @is_over == (old @session.floor.work is none)
  claim identical(self, ServiceCall { ..old self, is_over: @is_over })

  if not @is_busy() { @is_over = true }
}

// Whether the latest work was a repair, and has finished.
pub fn ServiceCall.has_just_repaired(self) -> Bool {
  // It's so just when a repair has had its 30 minutes, and no test or repair has begun since.
  claim result == any i, entry in @log {
    entry.action is :repair(_, _)
      and entry.minute + 30 <= @session.floor.minute
      and every later in i + 1..@log.size { @log[later].action is :exclude(_, _) | :ignore(_) }
  }

  latest = @log.last_where(entry => entry.action is :test(_, _) | :repair(_, _)) else return false
  latest.action is :repair(_, _) and latest.is_finished_by(@session.floor.minute)
}

// While a repair runs, nothing shows whether it's the right one. Its kind makes no difference to
// the session when it starts, or in any minute but its last.
pub proof fn starts_alike(call: ServiceCall, place: Place, one: Kind, other: Kind) {
  claim identical(
    after_action(call, :repair(one, place)).session,
    after_action(call, :repair(other, place)).session,
  )
}

pub proof fn runs_alike(one: ServiceCall, other: ServiceCall) {
  require identical(one.session, other.session)
    and one.session.floor.work is some(work)
    and work.minutes_left() > 1
  claim if after_minute(one) returns first {
    if after_minute(other) returns second { identical(first.session, second.session) }
  }
}

// These two are only for the proofs above.
fn after_action(call: ServiceCall, action: Action) -> ServiceCall {
  var next = call
  next.act(action)
  next
}

fn after_minute(call: ServiceCall) -> ServiceCall {
  var next = call
  next.advance()
  next
}
