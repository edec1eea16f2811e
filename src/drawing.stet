// Reads a drawing, which is the lines that an app sends to describe the pipework.
import ./pipework { Apartment, Link, Pipe, PipeId, Pipework }

pub const max_lines = 20_000
const max_name_size = 32

// A plan has at most one valve more than the pipework has loops, so this limits the size of plans.
// A route from one tank to another counts as a loop.
const max_loops = 1_000

pub type Fault =
  | syntax        // The line isn't one of the five kinds.
  | bad_name      // A name is too long, or has a character that isn't allowed.
  | duplicate     // An earlier line gave this name to something of the same kind.
  | unknown_pipe  // No earlier line declares this pipe or tank.
  | same_pipe     // Both ends of a link are on one pipe.
  | unfed         // No tank feeds this pipe, even with every valve open.
  | loops         // This link makes too many loops.

// Lines are numbered from 1.
pub data BadDrawing { line: Int, fault: Fault }

type Reader {
  pipes: List<Pipe> = [],
  links: List<Link> = [],
  apartments: List<Apartment> = [],
  line: Int = 0,               // the one that's being read
  pipe_lines: List<Int> = [],  // the one that declared each pipe
  tank_count: Int = 0,
  pipe_ids: Map<Text, PipeId> = Map(),
  valve_names: Set<Text> = Set(),
  apartment_names: Set<Text> = Set(),
}

pub fn parse(lines: [Text]) -> Pipework fails BadDrawing {
  var reader = Reader {}
  for line in lines {
    reader.read_line(line) catch fault { fail BadDrawing { line: reader.line, fault } }
  }

  pipework = Pipework { pipes: reader.pipes, links: reader.links, apartments: reader.apartments }

  // A link is probably missing, and the pipe would count as isolated with nothing closed.
  fed = pipework.wet_pipes(Set())
  for id, line in reader.pipe_lines {
    if not fed.has(id) { fail BadDrawing { line, fault: :unfed } }
  }

  pipework
}

fn Reader.read_line(edit self, line: Str) {
  @line += 1
  match line.words().list() {
    ["TANK", name] => @add_pipe(Pipe { name, is_tank: true })
    ["PIPE", name] => @add_pipe(Pipe { name, is_tank: false })
    ["JOINT", from, to] => @add_link(from, to, none)
    ["VALVE", name, from, to] => {
      check_new_name(name, @valve_names.has(name))
      @valve_names.add(name)
      @add_link(from, to, name)
    }
    ["APARTMENT", name, pipe] => {
      check_new_name(name, @apartment_names.has(name))
      @apartment_names.add(name)
      @apartments.push(Apartment { name, pipe: @pipe_id(pipe) })
    }
    else => fail Fault.syntax
  }
}

fn Reader.add_pipe(edit self, take pipe: Pipe) {
  check_new_name(pipe.name, @pipe_ids.has(pipe.name))
  @pipe_ids[pipe.name] = @pipes.size
  if pipe.is_tank { @tank_count += 1 }
  @pipes.push(pipe)
  @pipe_lines.push(@line)
}

fn Reader.add_link(edit self, from: Str, to: Str, take valve: Text?) {
  link = Link { from: @pipe_id(from), to: @pipe_id(to), valve }
  if link.from == link.to { fail Fault.same_pipe }
  @links.push(link)

  // Each pipe needs one link to feed it, and every other link closes a loop.
  if @links.size - (@pipes.size - @tank_count) > max_loops { fail Fault.loops }
}

fn Reader.pipe_id(self, name: Str) -> PipeId { @pipe_ids.get(name) else fail Fault.unknown_pipe }

// Names are sent to other plumbers' apps, so they mustn't hold anything that could break a line.
fn check_new_name(name: Str, is_taken: Bool) {
  is_plain = name.bytes.all(byte => byte.is_letter() or byte.is_digit() or "-_./".has(byte))
  if name.size > max_name_size or not is_plain { fail Fault.bad_name }
  if is_taken { fail Fault.duplicate }
}
