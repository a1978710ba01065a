// The journal's form. After its title come a line that names the helper, and one for each result.
// No request or answer has a newline, so a cut can only leave a last line without one.
import crc
import system
import ./ending { Fate }

pub const title = "%warmpool journal 1\n"

// A tab and 16 hex digits.
const seal_size = 17

// The answer is empty unless the fate is `ok`.
pub data Entry { number: Int, fate: Fate, request: [u8], answer: [u8] }

// Each line ends with a checksum that also covers the helper and the line's offset in the file. So
// a line is no good if it has been moved, or was made for another helper.
pub type Seal { helper: u64 }

pub fn Seal.of(helper_line: [u8]) -> Seal { Seal { helper: crc.crc64(0, helper_line) } }

fn Seal.seed(self, at: Int) -> u64 { @helper ^ u64(at) }

fn checksum(seed: u64, body: [u8]) -> Text { "\t{crc.crc64(seed, body).hex(16)}" }

fn checked_body(seed: u64, line: [u8]) -> [u8]? {
  size = try Size.of(line.size - seal_size)
  if line[size..] == checksum(seed, line[..size]) { line[..size] } else { none }
}

// The words are the helper's name and its arguments. The line has no newline yet.
pub fn helper_line(words: [Text]) -> List<u8> {
  body = words.map(word => system.raw_name_bytes(word).percent_encode()).join(" ")
  concat([body, checksum(0, body)])
}

pub fn is_helper_line(line: [u8]) -> Bool { checked_body(0, line) is not none }

// Adds the entry's line to lines that will be written at that offset.
pub fn Seal.add_line(self, edit lines: List<u8>, at: Int, entry: Entry) {
  start = lines.size
  lines.extend("{entry.number}\t{entry.fate.name}\t{entry.request.size}\t")
  lines.extend(entry.request)
  lines.push('\t')
  lines.extend(entry.answer)
  lines.extend(checksum(@seed(at + start), lines[start..]))
  lines.push('\n')
}

// Reads a line that was found at that offset, without its newline. It's none if that's damaged.
pub fn Seal.parse(self, line: [u8], at: Int) -> Entry? {
  body = try checked_body(@seed(at), line)
  (number, some(after_number)) = body.cut('\t') else return none
  (fate, some(after_fate)) = after_number.cut('\t') else return none
  (digits, some(rest)) = after_fate.cut('\t') else return none
  request = try rest.slice(0, try digits.parse_digits(10))
  Entry {
    number: try number.parse_digits(10),
    fate: try Fate.from_name(try fate.utf8()),
    request,
    answer: try rest[request.size..].strip_prefix("\t"),
  }
}
