// Shortens the names of jobs or stations, so that each can still be told from all the others.
//
// Read each … in a label as any text, or none. A label is only used if, read that way, it can't be
// any other name. So it's never another's whole name or label, at this width or any other.
import unicode
import extra/tui

const gap = "…"

// The names of all the jobs, or all the stations, in their order on the sheet.
pub type Labels { names: List<Text>, looks: List<Text> }

pub fn Labels.new(take names: List<Text>) -> Labels {
  Labels { looks: names.map(name => look_of(trimmed(name))), names }
}

// Returns one of the names in at most `width` columns, or nothing if even its number won't fit.
pub fn Labels.fit(self, name: Str, width: Size) -> Text {
  if tui.display_width(name) <= width { return name }

  at = @names.find_where(other => other == name) else panic("{name} isn't on the sheet")
  var others = @looks.map(look => look[..])
  _ = others.remove(at)
  letters = unicode.graphemes(trimmed(name)).list()
  shortened(letters, others, width, prefers_words: true)
    else shortened(letters, others, width, prefers_words: false)
    else numbered(trimmed(name), at, others, width)
}

// What names are compared by. It leaves out what's easy to miss, such as case and invisible marks.
fn look_of(text: Str) -> Text {
  if text.is_ascii() { return text.lower_ascii() }

  var look = ""
  for char in unicode.fold_full(unicode.nfkd(text)).chars {
    if not unicode.is_default_ignorable(char) { look.push_char(char) }
  }

  look
}

fn trimmed(name: Str) -> Str {
  unicode.trim_where(name, char => char.is_space() or unicode.is_default_ignorable(char))
}

// Returns the looks of the names that this label could be taken for.
fn rivals_of(label: Str, others: [Str]) -> List<Str> {
  from others

  parts = label.split_text(gap).map(part => look_of(part))
  without_gaps = parts.join("")
  others.filter(other => other == without_gaps.trim() or has_parts(other, parts))
}

// Whether the text starts with the first part, ends with the last, and has the rest between them.
fn has_parts(text: Str, parts: [Text]) -> Bool {
  var rest = text.strip_prefix(parts[0]) else return false
  if parts.size == 1 { return rest.is_empty() }

  for part in parts[1..parts.size - 1] { rest = rest.cut_text(part).1 else return false }
  rest.ends_with(parts[parts.size - 1])
}

// Keeps more and more of where the name differs from its closest rival, until it has no rival or
// there's no more room.
fn shortened(letters: [Str], others: [Str], width: Size, prefers_words: Bool) -> Text? {
  var kept = List<Int>(), rivals = copy others
  loop {
    if first_difference(letters, rivals) is some(at) {
      with_word = union(kept, word_at(letters, at))
      if prefers_words and with_word != kept and fits(letters, with_word, width) {
        kept = with_word
      } else {
        unused = positions(0, letters.size).filter(letter => not kept.has(letter))
        kept = union(kept, [try unused.min_by(letter => (letter - at).abs())])
      }
    }

    if not fits(letters, kept, width) { return none }
    label = filled(letters, kept, width)
    rivals = rivals_of(label, others)
    if rivals.is_empty() { return label }
  }
}

// Returns how many letters the name starts with that its closest rival does too, if it has a rival.
fn first_difference(letters: [Str], rivals: [Str]) -> Size? {
  look = look_of(letters.join(""))
  closest = try rivals.max_by(rival => look.common_prefix(rival).size)

  // With the space, "Packer nights" differs from "Packer" at its second word and not its first.
  padded = "{closest} "
  var rest = padded[..]
  for at, letter in letters { rest = rest.strip_prefix(look_of(letter)) else return at }
  letters.size
}

// Returns the positions of the word that includes `at`, or that ends just before it.
fn word_at(letters: [Str], at: Size) -> List<Int> {
  start = letters[..at].find_last_where(is_separator).map(before => before + 1) else 0
  end = letters[at..].find_where(is_separator).map(after => at + after) else letters.size
  positions(start, end)
}

fn is_separator(letter: Str) -> Bool {
  letter.char_list().all(char => char.is_space() or unicode.is_punctuation_or_symbol(char))
}

// Shows the kept letters, and gives the room that's left to the start of the name.
fn filled(letters: [Str], kept: [Int], width: Size) -> Text {
  if fits(letters, positions(0, (kept.last() else -1) + 1), width) or kept.is_empty() {
    return tui.truncate(letters.join(""), width)
  }

  // Near the end, the last words read better together, as in "Machin…B early".
  ending = positions(max(letters.size - width, 1), kept[0] + 1).first_where(start => {
    is_separator(letters[start - 1])
      and fits(letters, positions(start, letters.size), width * 2 / 3)
  })

  var shown = if ending is some(start) { positions(start, letters.size) } else { copy kept }
  for letter in 0..letters.size {
    longer = union(shown, [letter])
    if not fits(letters, longer, width) { break }
    shown = longer
  }

  spelled(letters, shown)
}

// Returns the letters at these positions, with a gap for each run that's left out.
fn spelled(letters: [Str], kept: [Int]) -> Text {
  var label = "", next = 0
  for at in kept {
    label.add(gap_for(letters[next..at]))
    label.add(letters[at])
    next = at + 1
  }

  label + gap_for(letters[next..])
}

// A letter that's no wider than a gap may as well be shown.
fn gap_for(skipped: [Str]) -> Text {
  if skipped.size > 1 or skipped.any(letter => tui.display_width(letter) > 1) { return gap }
  skipped.join("")
}

fn fits(letters: [Str], kept: [Int], width: Int) -> Bool {
  tui.display_width(spelled(letters, kept)) <= width
}

// The number is the name's place on the sheet. If that would read as another name, it goes up by
// how many names there are, so that it's still nobody else's.
fn numbered(name: Str, at: Size, others: [Str], width: Size) -> Text {
  var number = at + 1
  loop {
    mark = "[{number}]"
    if mark.size >= width { return "" }

    label = tui.truncate(name, width - mark.size) + mark
    if rivals_of(label, others).is_empty() { return label }
    number += others.size + 1
  }
}

fn positions(start: Int, end: Int) -> List<Int> {
  List.filled_by(max(end - start, 0), offset => start + offset)
}

fn union(one: [Int], other: [Int]) -> List<Int> { Set.of(one).union(Set.of(other)).keys().sorted() }
