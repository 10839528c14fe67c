// The text of a trick's file in the notebook, and what that file is called.
import codec
import json
import printf
import unicode
import ./trick { Trick }

// How much of a trick's name goes into its file's. Disks limit the length of a file's name.
const stem_bytes = 40

// Enough that among a thousand files whose names begin alike, a clash has odds of 1 in 500 million.
const random_bytes = 6

// Whether the keys could make this trick. Its type covers the ranges of all its numbers.
pub fn is_allowed(trick: Trick) -> Bool {
  not trick.name.is_empty()
    and trick.name == printf.replace_control_chars(unicode.trim(trick.name))
    and trick.moves.all(move => {
      not (move is :counted(_, :between(limits)) and limits.least == limits.most)
    })
}

// No newline follows the closing brace, so a file that has lost even one byte is seen to be short.
pub fn encode(trick: Trick) -> Text { json.pretty(json.encode(trick)) }

// Whether a trick's file could start with these bytes. An editor may add spaces or a byte-order
// mark.
pub fn may_begin_with(start: [u8]) -> Bool {
  first = (start.strip_prefix("\u{feff}") else start).trim_start().first()
  first is none or first == '{'
}

// Returns none if the file is damaged.
pub fn decode(contents: [u8]) -> Trick? {
  claim if result is some(trick) { is_allowed(trick) }

  trick = json.decode_saved<Trick>(contents) catch _ { return none }
  if is_allowed(trick) { trick } else { none }
}

pub proof fn a_trick_reads_back(trick: Trick) {
  claim if is_allowed(trick) { decode(encode(trick).bytes) == trick }
}

// A name for the trick's file, beside these `files`, in the form STEM-NUMBER-END.txt.
//
// The number lists tricks whose names come out alike in the order that they were kept. The end
// tells the file from those of other notebooks. It's random, and not a hash of the trick, because a
// file keeps its name when its trick is replaced.
pub fn new_name(trick: Trick, files: [Text]) -> Text {
  stem = stem_for(trick)
  taken = Set.of(files.filter_map(file => number_in(file, stem)))

  var number = 1
  while taken.has(number) { number += 1 }
  "{stem}-{number}-{codec.hex(Random.bytes(random_bytes))}.txt"
}

// The number that follows this stem in a file's name. Older names have no random end.
fn number_in(file: Str, stem: Str) -> Int? {
  after_stem = try file.strip_prefix("{stem}-")
  (digits, _end) = after_stem.trim_suffix(".txt").cut('-')
  digits.to_int()
}

// How the name of the trick's file begins. That only helps a member to find it, so it keeps to
// characters that any disk takes.
fn stem_for(trick: Trick) -> Text {
  var plain = ""
  for byte in trick.name.lower_ascii().bytes {
    plain.push_char(if byte.is_letter() or byte.is_digit() { Char(byte) } else { ' ' })
  }

  stem = plain.trim().first_bytes(stem_bytes).words().list().join("-")
  if stem.is_empty() { "trick" } else { stem }
}
