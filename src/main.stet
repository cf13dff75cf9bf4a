// switch-range QUOTE --to RANGE [--length NAME=MM]... [--catalogs FOLDER] [--dry-run]
import cli
import file_changes
import io
import system
import unicode
import ./audit
import ./catalog { Catalog }
import ./lengths { BadLength }
import ./problem { Problem }
import ./quote
import ./switch { CannotFit, Switched }

// The quote is only ever replaced whole, by the result of a switch that fitted every wall.
claim before file_changes.Snapshot.replace_if_unchanged(_, _, bytes) {
  last switch.switch returned switched and bytes == switched.text.bytes
}

// What's saved has passed the audit, against the very bytes that it replaces.
claim before file_changes.Snapshot.replace_if_unchanged(seen, _, bytes) {
  last audit.find_breach(original, _, text, _, _) returned none
    and bytes == text.bytes
    and seen.bytes is some(old_bytes)
    and old_bytes.utf8() is some(old_text)
    and quote.parse(old_text) returns parsed
    and parsed == original
}

claim never uses files except [files.read, file_changes.Snapshot.replace_if_unchanged]

// The name is written into the quote, which has to read it back the same.
type RangeName = Text where quote.is_range_name(it), "has to be a range's name, like Metro"

// Switches a kitchen quote to another cabinet range. Sinks and appliances stay where they are.
data Options {
  quote: cli.File,
  to: RangeName,               // the range to switch to
  lengths: List<cli.AnyText>,  // refit the wall with this name to a new length
  catalogs: cli.File?,         // the folder with a CSV file for each range (default: catalogs)
  dry_run: Bool,               // print the new quote, and leave the file as it is
}

Options is cli.Cli {
  quote as "QUOTE",
  to as "--to RANGE",
  lengths as "--length NAME=MM",
  catalogs as "--catalogs FOLDER",
  dry_run as "-n --dry-run"
}

data BadCatalog { file: Text, problem: Problem }

fn read_catalog(options: Options, range: Str) -> Catalog {
  claim if succeeds { result.name == range }

  folder: Path = if options.catalogs is some(named) { named.path() } else { "catalogs" }
  name = "{unicode.lower(range)}.csv"
  text = io.read_text("{folder}/{name}")
  catalog.parse(range, text) catch problem {
    fail BadCatalog { file: "{options.catalogs?.text() else "catalogs"}/{name}", problem }
  }
}

fn run(options: Options) {
  claim if options.dry_run { file_changes.Snapshot.replace_if_unchanged never called }

  // The switch is from the quote's own range to the one that was asked for.
  claim before switch.switch(typed, from, to, _) {
    from.name == typed.range and to.name == options.to
  }

  // The only file that's replaced is the one that was read.
  claim before file_changes.Snapshot.replace_if_unchanged(_, saved, _) {
    file_changes.snapshot(path: saved) returned _
  }

  asked = options.lengths.map(given => lengths.read(given.text()))
  path = options.quote.path()
  seen = file_changes.snapshot(path)
  bytes = seen.bytes else fail io.error(path, :missing)
  original = quote.parse(bytes.utf8() else fail io.error(path, :not_utf8))
  source = read_catalog(options, original.range)
  switched = switch.switch(original, source, read_catalog(options, options.to), asked)
  if options.dry_run {
    io.write_stdout(switched.text)
    io.print_error(switched.summary)
  } else {
    // The salesperson may have saved an edit in the meantime.
    seen.replace_if_unchanged(path, switched.text.bytes)
    Console.print(switched.summary)
  }
}

fn report(exit_code: u8, message: Str) -> u8 {
  io.report(exit_code, "switch-range: {system.unquoted_line(message)}")
}

fn main() -> u8 {
  options = cli.read<Options>("switch-range") catch e { return cli.report(e) }
  file = options.quote.text()
  run(options) catch e {
    return match e {
      CannotFit(refusal) => {
        for problem in refusal.problems { _ = report(1, problem.in_file(file)) }
        report(1, "{file} is unchanged")
      }
      Problem(problem) => report(2, problem.in_file(file))
      BadLength(bad) => report(2, "--length \"{bad.given}\": {bad.reason}")
      BadCatalog(bad) => report(2, bad.problem.in_file(bad.file))
      io.Error(reason) => report(2, "{reason.unquoted()}")
    }
  }

  0
}
