// The command line. Only this module reads or writes anything.
import cli
import file_details
import io
import system
import ./bands
import ./booklet
import ./design_file
import ./plan { Plan, is_selected }
import ./screen
import ./warnings
import ./wording

// Fits a stripe design to each piece's width, at each weaver's thread density.
data Options {
  piece: Text?,   // only this piece
  weaver: Text?,  // only this weaver
  command: Command,
}

type Command =
  | fit(design: cli.File)               // list each warp's thread count and width
  | sheets(design: cli.File)            // print the winding sheets
  | order(design: cli.File)             // print the yarn order
  | preview(design: cli.File, Preview)  // draw each warp in color
  | booklet(design: cli.File, Booklet)  // write all of those as one page to print

data Preview {
  columns: bands.Count = 80,  // how wide to draw it
}

data Booklet {
  out: cli.File,  // the HTML file to write
}

Options is cli.Cli {
  piece as "--piece NAME", weaver as "--weaver NAME", command as "COMMAND"
}

Preview is cli.Cli
Booklet is cli.Cli

type Failure = bad_input(Text) | lost_output(Text)

fn read_plan(file: Path, options: Options) -> Plan {
  text = io.read_text(file) catch e { fail Failure.bad_input("{e.unquoted()}") }
  design = design_file.parse(text) catch e {
    fail Failure.bad_input("{file}:{e.line}:{e.column}: {e.message}")
  }

  jobs = design.jobs.filter(job => is_selected(job, options.piece, options.weaver))
  if jobs.is_empty() {
    fail Failure.bad_input("{file}: nothing to be made matches that --piece or --weaver")
  }

  Plan(design, jobs) catch e {
    fail Failure.bad_input("{file}: that takes too much {e.name} to count")
  }
}

// A closed pipe is a failure here, where an ordinary print would end the program at once.
fn print(text: Str) {
  if text.is_empty() { return }  // Even an empty write can fail, though nothing would be lost.
  io.write_stdout(text) catch e { fail Failure.lost_output("{e.unquoted()}") }
}

// Whether saving here would replace an ordinary file that's neither empty nor a booklet.
fn would_lose_work(out: Path) -> Bool {
  // A save replaces nothing behind a link that it won't follow, or one in /dev. That's how
  // /dev/stdout, or a link to it, stays a stream even if the shell has sent it to a file.
  target = file_details.resolve_link(out) catch io.Error { reason: :denied, .. } { return false }
  if io.stat_no_follow(target)?.kind != :file { return false }
  doctype = booklet.doctype.text()
  start = io.open(out).reader(max_bytes: doctype.size).read_all()
  not start.is_empty() and start != doctype.bytes
}

// A booklet is all that's ever saved, and only over what has been looked at.
claim never uses files except [files.read, io.save_or_print]

claim before io.save_or_print(out, _) {
  out is some(path) and last would_lose_work(out: path) returned false
}

fn save_booklet(plan: Plan, out: Path, design: Path) {
  {
    if io.is_same_file(out, design) { fail Failure.bad_input("--out would overwrite the design") }
    if would_lose_work(out) {
      fail Failure.bad_input("--out would overwrite a file that isn't a booklet")
    }

    io.save_or_print(out, add => add(booklet.html(plan).text()))
  } catch io.Error(e) {
    fail Failure.lost_output("{e.unquoted()}")
  }
}

// Returns what went wrong, if anything did.
fn write_output(plan: Plan, command: Command, design: Path) -> Failure? {
  {
    match command {
      :fit(_) => print(screen.overview(plan))
      :sheets(_) => print(screen.sheets(plan))
      :order(_) => print(screen.order(plan))
      :preview(_, preview) => print(screen.previews(plan, preview.columns))
      :booklet(_, Booklet { out }) => save_booklet(plan, out.path(), design)
    }
  } catch failure {
    return failure
  }

  none
}

// What a command says on standard error.
data Messages { before_output: List<Text>, after_output: List<Text> }

// Messages come last, so that long sheets don't scroll them away. But saving a booklet into a
// closed pipe ends the program at once, so its warnings can't wait.
fn messages_for(plan: Plan, command: Command) -> Messages {
  warned = warnings.messages(plan)
  refused = plan.refusals.map(refusal => wording.refusal(refusal))
  if command is :booklet(_, _) {
    Messages { before_output: warned, after_output: refused }
  } else {
    Messages { before_output: [], after_output: warned + refused }
  }
}

fn report(messages: [Text]) {
  for message in messages { io.print_error("warp: {message}") }
}

// A refused width doesn't hold up the other warps, but it does make the exit code 1.
fn run(options: Options) -> u8 {
  file = match options.command {
    :fit(design) | :sheets(design) | :order(design) | :preview(design, _) | :booklet(design, _) =>
      design.path()
  }

  plan = read_plan(file, options)
  messages = messages_for(plan, options.command)
  report(messages.before_output)
  failure = write_output(plan, options.command, file)

  // Lost output doesn't hold back the messages, but a mistake in the command does.
  if failure is not some(:bad_input(_)) { report(messages.after_output) }
  if failure is some(reason) { fail reason }
  if plan.refusals.is_empty() { 0 } else { 1 }
}

fn main() -> u8 {
  options = cli.read<Options>("warp", reject_repeats: true) catch e { return cli.report(e) }
  run(options) catch failure {
    match failure {
      :bad_input(message) => io.report(2, "warp: {system.unquoted_line(message)}")
      :lost_output(message) => io.report(3, "warp: {system.unquoted_line(message)}")
    }
  }
}
