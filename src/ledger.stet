// Counts each class's retries, and decides whether to try again and when.
import ./classes { Allowance, Class, Delay }

// What set the length of a wait.
pub type Reason = policy | request | max_wait

pub type Decision =
  | retry(wait: Delay, Reason)
  | unmatched
  | permanent
  | allowance_spent
  | too_late(wait: Delay, Reason)
  | request_too_long(wait: Delay)
  | pipe_spent(path: Text)

pub data Account { retries_used: Size, next_delay: Delay }

pub spec fn allowed_retries(class: Class) -> Int {
  match class.treatment {
    :permanent => 0
    :retry(allowance) => Int(allowance.retries)
  }
}

// A class's delay in microseconds, once it has had this many retries. The first is the policy's,
// and each next one is the last times the growth, rounded up, as far as the ceiling.
pub spec fn delay_after(allowance: Allowance, retries: Int) -> Int {
  claim allowance.first_delay.micros() <= result <= allowance.max_delay.micros()

  if retries <= 0 { return allowance.first_delay.micros() }
  grown = (delay_after(allowance, retries - 1) * allowance.growth.units).ceil_div(100)
  min(grown, allowance.max_delay.micros())
}

// A struggling service is never pressed harder, and rounding never stalls a delay that should grow.
pub proof fn delays_back_off(allowance: Allowance, retries: Size) {
  spec delay = delay_after(allowance, retries)
  spec next = delay_after(allowance, retries + 1)
  claim next >= delay
  claim if allowance.growth > 1 and 0 < delay < allowance.max_delay.micros() { next > delay }
}

// It has an account for each class, in the same order. Their delays are the policy's, and are only
// held to `max_wait` as they're used.
pub type Ledger {
  pub readonly classes: List<Class>,
  pub readonly accounts: List<Account>,
  pub readonly max_wait: Delay?,
  pub readonly pipe: Text?,  // the path of one that the command's arguments name
}
  claim @accounts.size == @classes.size
  // No class exceeds its allowance.
  claim every index in 0..@classes.size {
    @accounts[index].retries_used <= allowed_retries(@classes[index])
  }
  // A class's delay depends only on its own retries, and not on other classes or on requested
  // waits.
  claim every index in 0..@classes.size {
    if @classes[index].treatment is :retry(allowance) {
      @accounts[index].next_delay.micros() == delay_after(allowance, @accounts[index].retries_used)
    }
  }

pub spec fn Ledger.retries_used(self) -> Int { @accounts.sum(account => account.retries_used) }

pub fn Ledger.new(classes: [Class], max_wait: Delay?, take pipe: Text?) -> Ledger {
  claim result.classes == classes and result.max_wait == max_wait and result.pipe == old pipe
  claim result.retries_used() == 0

  accounts = classes.map(class => Account {
    retries_used: 0,
    next_delay: if class.treatment is :retry(allowance) { allowance.first_delay } else { 0s },
  })

  Ledger { classes, accounts, max_wait, pipe }
}

// Decides about a failure in the class at `class_index`. `requested` is the wait that the command
// asked for, and `time_left` is none if there's no deadline.
pub fn Ledger.decide(
  edit self,
  class_index: Size?,
  requested: Delay,
  time_left: Duration?,
) -> Decision {
  require if class_index is some(index) { index < @classes.size }
  claim @classes == old @classes and @max_wait == old @max_wait and @pipe == old @pipe
  claim (result is :unmatched) == (class_index is none)
  claim if class_index is some(index) {
    account = (old @accounts)[index]
    delay = min(account.next_delay, @max_wait else account.next_delay)
    wait = max(delay, requested)
    if @classes[index].treatment is :permanent {
      result is :permanent
    } else if account.retries_used == allowed_retries(@classes[index]) {
      result is :allowance_spent
    } else if time_left is some(left) and wait >= left {
      result is :too_late(length, _) and length == wait
    } else if @max_wait is some(ceiling) and requested > ceiling {
      result == :request_too_long(requested)
    } else if @pipe is some(path) {
      result == :pipe_spent(path)
    } else {
      result is :retry(length, _) and length == wait
    }
  }

  // Every retry is charged to the failure's own class, and nothing else changes an account.
  claim every index in 0..@accounts.size {
    if result is :retry(_, _) and class_index == index {
      @accounts[index].retries_used == (old @accounts)[index].retries_used + 1
    } else {
      @accounts[index] == (old @accounts)[index]
    }
  }

  claim @retries_used() == (old self).retries_used() + if result is :retry(_, _) { 1 } else { 0 }

  // A service that asked for a rest gets all of it, and nobody waits for a retry that can't start.
  claim if result is :retry(wait, _) { wait >= requested }
  claim if result is :retry(wait, _) and time_left is some(left) { wait < left }

  // Nobody sits through a longer wait than they allowed, whatever the policy or the command says.
  claim if result is :retry(wait, _) and @max_wait is some(ceiling) { wait <= ceiling }

  index = class_index else return :unmatched
  :retry(allowance) = @classes[index].treatment else return :permanent
  Account { retries_used, next_delay } = @accounts[index]
  if retries_used >= allowance.retries { return :allowance_spent }

  (wait, reason) = choose_wait(next_delay, requested, @max_wait)
  if time_left is some(left) and wait >= left { return :too_late(wait, reason) }

  // Any retry would come either sooner than the command asked, or later than the user allows.
  if @max_wait is some(ceiling) and requested > ceiling { return :request_too_long(requested) }

  if @pipe is some(path) { return :pipe_spent(path) }

  @accounts[index] = Account {
    retries_used: retries_used + 1,
    next_delay: grow(next_delay, allowance),
  }

  :retry(wait, reason)
}

fn choose_wait(delay: Delay, requested: Delay, max_wait: Delay?) -> (Delay, Reason) {
  held = if max_wait is some(ceiling) { min(delay, ceiling) } else { delay }
  if requested > 0s and requested >= held { return (requested, :request) }
  (held, if held < delay { :max_wait } else { :policy })
}

// It rounds up, so that even a tiny delay grows.
fn grow(delay: Delay, allowance: Allowance) -> Delay {
  claim min(delay, allowance.max_delay) <= result <= allowance.max_delay
  claim result.micros()
    == min((delay.micros() * allowance.growth.units).ceil_div(100), allowance.max_delay.micros())

  micros = (i128(delay.micros()) * i128(allowance.growth.units) + 99) / 100
  if micros >= allowance.max_delay.micros() { allowance.max_delay } else { Int(micros) * 1us }
}
