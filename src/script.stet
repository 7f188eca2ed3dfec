// Scripts that interleave named workers by hand. README.md describes their lines.
import shlex
import ./batch { Batch }
import ./crew { WorkerId }
import ./input
import ./inspect
import ./store { Store }
import ./tree { Step }
import ./wording
import ./worker { Event, Request }

pub data Line { number: Int, instruction: Instruction }

pub type Instruction =
  | perform(Request)
  | start(name: Text, Request)
  | advance(name: Text, Pause)
  | kill(name: Text)
  | revive(name: Text)
  | pending
  | show
  | check

// When a worker is paused again, if it hasn't ended by then.
pub type Pause = after_steps(Int) | after_change(StepKind) | at_end

// Says whether to pause a worker that has taken some earlier steps, and then the latest ones.
fn Pause.is_due(self, earlier: Int, latest: [Event]) -> Bool {
  match self {
    :after_steps(count) => earlier + latest.size == count
    :after_change(kind) => latest.last() is some(:changed(step)) and kind_of(step) == kind
    :at_end => false
  }
}

pub type StepKind = put | delete | split | post | detach | unlink | shrink | batch | deliver

pub table kind_of(step: Step) -> StepKind {
  :put(_, _, _)                    => :put
  :delete(_, _)                    => :delete
  :split(_, _)                     => :split
  :post(_, _, _) or :grow(_, _, _) => :post
  :detach(_, _, _)                 => :detach
  :unlink(_, _)                    => :unlink
  :shrink(_, _)                    => :shrink
  :commit(_)                       => :batch
  :deliver(_, _)                   => :deliver
}

// Why a line that could be read can't be followed.
pub table Problem | message: Str {
  name_in_use     | "a worker of that name is still under way"
  no_such_worker  | "no worker of that name is under way"
  not_killed      | "there's no killed worker of that name"
}

pub data Mistake { line_number: Int, problem: Problem }

pub fn parse(source: [u8]) -> List<Line> {
  var lines = List<Line>()
  input.for_each_line(source, "this isn't an instruction", (number, text) => {
    words = shlex.split(text, skip_comments: true) else return false
    if words.is_empty() { return true }

    lines.push(Line { number, instruction: parse_instruction(words) else return false })
    true
  })

  lines
}

fn parse_instruction(words: [Text]) -> Instruction? {
  match words {
    ["start", name, ..] => :start(name, try parse_request(words[2..]))
    ["step", name] => :advance(name, :after_steps(1))
    ["step", name, count] if count.to_int() is some(n) and n > 0 => :advance(name, :after_steps(n))
    ["until", name, kind] => :advance(name, :after_change(try StepKind.from_name(kind)))
    ["finish", name] => :advance(name, :at_end)
    ["kill", name] => :kill(name)
    ["revive", name] => :revive(name)
    ["pending"] => :pending
    ["show"] => :show
    ["check"] => :check
    else => :perform(try parse_request(words))
  }
}

fn parse_request(words: [Text]) -> Request? {
  match words {
    ["put", key, value] => :put(key, value)
    ["get", key] => :get(key)
    ["delete", key] => :delete(key)
    ["scan"] => :scan("", none)
    ["scan", from] => :scan(from, none)
    ["scan", from, before] => :scan(from, before)
    ["batch", ..] => :batch(try parse_batch(words[1..]))
    else => none
  }
}

fn parse_batch(words: [Text]) -> Batch? {
  var wanted = Batch {}, at = 0
  while at < words.size { at += try wanted.add(words[at..]) }
  wanted
}

pub fn run(edit opened: Store, lines: [Line]) {
  var under_way = Map<Text, WorkerId>(), killed = Map<Text, WorkerId>()
  for line in lines {
    follow(edit opened, edit under_way, edit killed, line.instruction) catch Problem(problem) {
      fail Mistake { line_number: line.number, problem }
    }
  }

  for name in under_way.keys().sorted() { Console.print("{name} is killed as the script ends") }
}

fn follow(
  edit opened: Store,
  edit under_way: Map<Text, WorkerId>,
  edit killed: Map<Text, WorkerId>,
  instruction: Instruction,
) {
  match instruction {
    :perform(request) => opened.perform(request, event => {
      if event is :found(_, _) | :scanned(_) | :refused(_) {
        Console.print(wording.of_event(event))
      }
    })
    :start(name, request) => {
      if under_way.has(name) { fail Problem.name_in_use }
      if killed.swap_remove(name) is some(id) { opened.forget(id) }
      under_way[name] = opened.start(request)
    }
    :advance(name, pause) => {
      id = under_way.get(name) else fail Problem.no_such_worker
      advance(edit opened, name, id, pause)
      if not opened.crew.workers.has(id) { _ = under_way.swap_remove(name) }
    }
    :kill(name) => {
      id = under_way.swap_remove(name) else fail Problem.no_such_worker
      opened.kill(id)
      killed[name] = id
      Console.print("{name} is killed")
    }
    :revive(name) => {
      id = killed.swap_remove(name) else fail Problem.not_killed
      opened.revive(id)
      under_way[name] = id
      Console.print("{name} is revived")
    }
    :pending => inspect.pending(opened)
    :show => inspect.show(opened)
    :check => inspect.check(opened)
  }
}

fn advance(edit opened: Store, name: Str, id: WorkerId, pause: Pause) {
  var steps = 0
  while opened.crew.workers.has(id) {
    events = opened.stride(id, so_far => pause.is_due(steps, so_far))
    for event in events { Console.print("{name} {wording.of_event(event)}") }
    if pause.is_due(steps, events) { return }

    steps += events.size
  }
}
