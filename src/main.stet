// repeats [--memory SIZE] [--unpack] [--unit U] FOLDER
//
// Exits with 1 if a part of the store couldn't be read, with 2 for a wrong command line or a store
// that can't be opened, and with 3 if output was lost.
import cli
import io
import settings
import ./listing { Problem }
import ./packing { Packing }
import ./report
import ./sample_index
import ./scan
import ./store { Store }
import ./units { Unit }

// Documents are only ever read.
claim never uses files except [files.read]

// There's one index, and its slots fit in the memory that was given.
claim before sample_index.Index.new(slots) {
  not sample_index.Index.new called
    and any parse_memory(_) returned some(memory) { slots * sample_index.slot_bytes <= memory }
}

// It's given all of that memory, unless less would hold every chunk that the store can have.
claim before sample_index.Index.new(slots) {
  (any parse_memory(_) returned some(memory) { (slots + 1) * sample_index.slot_bytes > memory })
    or any Store.most_chunks(_) returned chunks { 3 * slots >= 4 * chunks }
}

const least_memory = 1024

// Measures how much of a document store is repeated.
data Options {
  folder: cli.File,
  memory: Text = "256M",  // the most memory for the index, such as 64K, 512M or 2G
  unpack: Bool,           // measure zipped documents, such as DOCX, XLSX and OFD, by their content
  unit: Text?,            // print sizes in KiB, MiB or GiB, where U is K, M or G
}

Options is cli.Cli {
  folder as "FOLDER", memory as "-m --memory SIZE", unit as "--unit U"
}

fn main() -> u8 {
  options = cli.read<Options>("repeats") catch e { return cli.report(e) }
  memory = parse_memory(options.memory) else return cli.report(
    cli.invalid("repeats", "--memory takes a size of 1K or more, such as 512M")
  )
  unit = parse_unit(options.unit)
    else return cli.report(cli.invalid("repeats", "--unit takes K, M or G"))
  store = Store.open(options.folder.path(), options.unpack) catch e {
    return io.report(2, "repeats: {e}")
  }

  findings = scan.measure(store, sample_index.slots_within(memory, store.most_chunks()))

  if store.packings is some(packings) { name_flaws(store, packings) }
  problems = problems_in(store, findings)
  for problem in problems {
    io.print_error("repeats: can't read {report.printable(problem.path)}: {problem.reason}")
  }

  io.with_stdout(add => report.write(store, findings, unit, piece => add(piece))) catch e {
    return io.report(3, "repeats: the report is incomplete: {e}")
  }

  if problems.is_empty() { 0 } else { 1 }
}

fn parse_memory(text: Str) -> Size? {
  bytes = try settings.SizeBase.binary.parse_size(text)
  if bytes < least_memory { none } else { Size.of(bytes) }
}

fn parse_unit(option: Text?) -> Unit? {
  letter = option else return :bytes
  match letter {
    "K" => :kib
    "M" => :mib
    "G" => :gib
    else => none
  }
}

fn name_flaws(store: Store, packings: [Packing]) {
  for file, packing in packings {
    :as_stored(flaw) = packing else continue
    io.print_error("repeats: can't unpack {report.printable(store.path_of(file))}: {flaw.reason}")
  }
}

fn problems_in(store: Store, findings: scan.Findings) -> List<Problem> {
  var problems = copy store.unlisted
  for file in findings.failures.keys().sorted() {
    problems.push(Problem { path: store.path_of(file), reason: findings.failures[file] })
  }

  problems
}
