// Reads a net from text. README.md describes the format.
import unicode
import ./net { Count, Finish, Net, Place, Step, Tokens }

pub type Problem =
  | bad_line_ending(Char)
  | unknown_keyword(Text)
  | bad_place
  | bad_step
  | bad_finish
  | bad_name(Text)
  | bad_count(Text)
  | zero_weight(Text)
  | unknown_place(Text)
  | declared_twice(Text)
  | listed_twice(Text)

pub type ParseError = bad_line(number: Int, problem: Problem) | no_steps

pub fn ParseError.message(self) -> Text {
  match self {
    :bad_line(number, problem) => "line {number}: {problem.message()}"
    :no_steps => "the net has no steps"
  }
}

fn Problem.message(self) -> Text {
  match self {
    :bad_line_ending(c) => {
      code = Int(c).hex(4).upper_ascii()
      "a line has to end with LF or CR LF, but this one ends with U+{code}"
    }
    :unknown_keyword(word) => "expected place, step or finish, but found '{word}'"
    :bad_place => "expected 'place NAME [= COUNT] [room COUNT]'"
    :bad_step => "expected 'step NAME: [COUNT] PLACE, ... -> [COUNT] PLACE, ...'"
    :bad_finish => "expected 'finish PLACE = COUNT, ...'"
    :bad_name(word) => "'{word}' isn't a name, which is a letter and then letters, digits, _ . or -"
    :bad_count(word) => "'{word}' isn't a count from 0 to {Int.max_value()}"
    :zero_weight(name) => "a step can't move 0 tokens of {name}"
    :unknown_place(name) => "no place called {name} is declared above"
    :declared_twice(name) => "{name} is already declared"
    :listed_twice(name) => "{name} is listed twice"
  }
}

pub fn parse(text: Str) -> Net {
  claim if succeeds { result.is_valid() }

  var reader = Reader {}
  for index, line in text.trim_prefix("\u{feff}").lines() {
    reader.read_line(unicode.trim(line)) catch problem {
      fail ParseError.bad_line(index + 1, problem)
    }
  }

  // Such a net would be stuck from the start, but an empty file is likelier to be an accident.
  if reader.net.steps.is_empty() { fail ParseError.no_steps }
  reader.net
}

type Reader {
  net: Net = Net {},
  place_by_name: Map<Text, Size> = Map(),
  step_names: Set<Text> = Set(),
}
  claim @net.is_valid()
  claim every _, place in @place_by_name { place < @net.places.size }

fn Reader.read_line(edit self, line: Str) {
  check_is_one_line(line)
  (content, _) = line.cut('#')
  keyword = content.words().first() else return
  rest = content.trim_prefix(keyword)
  match keyword {
    "place" => @read_place(rest)
    "step" => @read_step(rest)
    "finish" => @read_finish(rest)
    else => fail Problem.unknown_keyword(keyword)
  }
}

fn Reader.read_place(edit self, text: Str) {
  spaced = text.replace("=", " = ")
  place = match spaced.words().list() {
    [name] => Place { name }
    [name, "=", start] => Place { name, start: parse_count(start) }
    [name, "room", room] => Place { name, room: parse_count(room) }
    [name, "=", start, "room", room] => Place {
      name,
      start: parse_count(start),
      room: parse_count(room),
    }
    else => fail Problem.bad_place
  }

  check_name(place.name)
  if @place_by_name.has(place.name) { fail Problem.declared_twice(place.name) }
  @place_by_name[place.name] = @net.places.size
  @net.places.push(place)
}

fn Reader.read_step(edit self, text: Str) {
  (head, some(arcs)) = text.cut(':') else fail Problem.bad_step
  [inputs, outputs] = arcs.split_text("->") else fail Problem.bad_step
  name = head.trim()
  check_name(name)
  if @step_names.has(name) { fail Problem.declared_twice(name) }
  step = Step { name, inputs: @parse_arcs(inputs), outputs: @parse_arcs(outputs) }
  @step_names.add(name)
  @net.steps.push(step)
}

fn Reader.read_finish(edit self, text: Str) {
  var counts = List<Tokens>()
  for item in text.split(',') {
    (name, some(count)) = item.cut('=') else fail Problem.bad_finish
    counts.push(Tokens { place: @find_place(name.trim()), count: parse_count(count.trim()) })
  }

  @check_distinct(counts)
  @net.finishes.push(Finish { counts })
}

// Reads one side of a step, such as "tank, 2 malt".
fn Reader.parse_arcs(self, text: Str) -> List<Tokens> {
  claim if succeeds { net.are_valid(result, @net.places.size) }

  var arcs = List<Tokens>()
  if text.is_blank() { return arcs }
  for item in text.split(',') {
    arc = match item.words().list() {
      [name] => Tokens { place: @find_place(name), count: 1 }
      [count, name] => Tokens { place: @find_place(name), count: parse_count(count) }
      else => fail Problem.bad_step
    }

    if arc.count == 0 { fail Problem.zero_weight(@net.places[arc.place].name) }
    arcs.push(arc)
  }

  @check_distinct(arcs)
  arcs
}

fn Reader.find_place(self, name: Str) -> Size {
  check_name(name)
  @place_by_name.get(name) else fail Problem.unknown_place(name)
}

fn Reader.check_distinct(self, list: [Tokens]) {
  claim if succeeds { net.are_distinct(list) }

  var seen = Set<Size>()
  for tokens in list {
    if seen.has(tokens.place) { fail Problem.listed_twice(@net.places[tokens.place].name) }
    seen.add(tokens.place)
  }
}

// Some editors start a new line at these and some don't, so there's no telling whether what follows
// one is part of a comment.
fn check_is_one_line(line: Str) {
  for c in line.chars {
    if c is '\r' | '\u{b}' | '\u{c}' | '\u{85}' | '\u{2028}' | '\u{2029}' {
      fail Problem.bad_line_ending(c)
    }
  }
}

fn parse_count(word: Str) -> Count { word.parse_digits(10) else fail Problem.bad_count(word) }

fn check_name(word: Str) {
  [first, ..] = word.char_list() else fail Problem.bad_name(word)
  if not unicode.is_letter(first) or not word.char_list().all(is_name_character) {
    fail Problem.bad_name(word)
  }
}

fn is_name_character(c: Char) -> Bool { unicode.is_letter(c) or c is '0'..='9' | '_' | '.' | '-' }
