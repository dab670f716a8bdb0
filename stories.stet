// The guide's stories, and who has heard which parts of them.

import ./route { Seconds }

// A story, as the time that each of its passages takes to tell. The game keeps the words.
pub data Story { passages: List<Seconds> }

// One second of a passage, which is the least that anyone can hear or miss.
pub data Line { story: Size, passage: Size, second: Size }

// The guide was asked to speak a passage that isn't in the tour's stories.
pub data NoSuchPassage { story: Size, passage: Size }

pub NoSuchPassage is Shown {
  fn text(self) -> Text { "there's no passage {@passage} of story {@story}" }
}

// How much of one story one guest has heard.
pub data Heard {
  // The seconds heard of each passage.
  passages: List<Size>,
  // The seconds heard in all, out of `length`.
  seconds: Int,
  length: Int,
}

// What has been told so far. It keeps what guests have heard in two forms. Only `heard` can tell a
// repeated line from a new one, but counting its lines takes too long for a game that shows a live
// meter. So `counts` keeps those totals as the guide speaks, and readings only look there.
pub type Telling {
  pub readonly stories: List<Story>,
  // What the guide will say next, if they're in the middle of a passage.
  pub readonly unfinished: Line? = none,
  // Each guest, with each line that they've heard. It's a set, so a repeat doesn't count twice.
  pub readonly heard: Set<(Size, Line)> = Set(),
  // How many of those lines there are for each guest, story and passage, if there are any.
  counts: Map<(Size, Size, Size), Size> = Map(),
}
  // Nobody is told, or credited with, a second that isn't in a story.
  claim if @unfinished is some(line) { is_in(@stories, line) }
  claim every guest: Size, line: Line {
    if @heard.has((guest, line)) { is_in(@stories, line) }
  }
  claim every guest: Size, story: Size, passage: Size { @is_counted(guest, story, passage) }

// The count that's kept is never out of date.
spec fn Telling.is_counted(self, guest: Size, story: Size, passage: Size) -> Bool {
  if @stories.get(story) is some(told) and told.passages.get(passage) is some(length) {
    (@counts.get((guest, story, passage)) else 0)
      == lines_heard(@heard, guest, story, passage, length)
  }
}

pub spec fn is_in(stories: [Story], line: Line) -> Bool {
  stories.get(line.story) is some(story)
    and story.passages.get(line.passage) is some(length)
    and line.second < length
}

pub fn Telling.new(stories: [Story]) -> Telling { Telling { stories } }

pub fn Telling.has_passage(self, story: Size, passage: Size) -> Bool {
  claim result == is_in(@stories, Line { story, passage, second: 0 })

  story < @stories.size and passage < @stories[story].passages.size
}

// Returns the line that speaking a passage would say now. It carries on from the last second if
// that was the same passage, and otherwise begins at the beginning.
pub fn Telling.next_line(self, story: Size, passage: Size) -> Line {
  claim result == @line_due(story, passage)

  // A second is never carried over from another passage.
  claim result.story == story and result.passage == passage
  claim result.second == 0 or @unfinished == some(result)

  if @unfinished is some(line) and line.story == story and line.passage == passage { return line }
  Line { story, passage, second: 0 }
}

pub spec fn Telling.line_due(self, story: Size, passage: Size) -> Line {
  match @unfinished {
    some(line) if (line.story, line.passage) == (story, passage) => line
    else => Line { story, passage, second: 0 }
  }
}

// What's left to say after `said` is the next second of the same passage, unless that was its last.
pub spec fn Telling.goes_on_after(self, said: Line) -> Bool {
  length = @stories[said.story].passages[said.passage]
  match @unfinished {
    some(next) =>
      (next.story, next.passage) == (said.story, said.passage) and next.second == said.second + 1
    none => said.second + 1 == length
  }
}

// Says the next line of a passage to those guests who can hear it.
pub fn Telling.say(edit self, story: Size, passage: Size, audience: [Size]) fails NoSuchPassage {
  claim fails == not @has_passage(story, passage)
  claim if fails { identical(self, old self) }
  claim if succeeds {
    every guest: Size, line: Line {
      @heard.has((guest, line))
        == ((old @heard).has((guest, line))
          or (audience.has(guest) and line == (old self).line_due(story, passage)))
    }
  }

  claim if succeeds { @goes_on_after((old self).line_due(story, passage)) }

  if not @has_passage(story, passage) { fail NoSuchPassage { story, passage } }

  length = @stories[story].passages[passage]
  line = @next_line(story, passage)
  for guest in audience { @credit(guest, line) }

  second = line.second + 1
  @unfinished = if second < length { Line { story, passage, second } } else { none }
}

// Notes that a guest has heard a line, and counts it unless they'd heard it before.
fn Telling.credit(edit self, guest: Size, line: Line) {
  proved require is_in(@stories, line)
  claim every other: Size, said: Line {
    @heard.has((other, said)) == ((old @heard).has((other, said)) or (other, said) == (guest, line))
  }

  spec before = self
  if not @heard.add((guest, line)) { return }
  prove every other: Size, story: Size, passage: Size, length: Seconds {
    lines_heard(@heard, other, story, passage, length)
      == lines_heard(before.heard, other, story, passage, length)
        + Int((other, story, passage) == (guest, line.story, line.passage) and line.second < length)
  } by {
    one_more_line(before.heard, @heard, guest, line, other, story, passage, length)
  }

  @counts.get_or_insert((guest, line.story, line.passage), 0) += 1
}

pub fn Telling.break_off(edit self) { @unfinished = none }

pub fn Telling.heard_by(self, guest: Size, story: Size) -> Heard {
  proved require story < @stories.size
  claim @is_tally(guest, story, result) and result.seconds <= result.length

  lengths = @stories[story].passages
  passages = List.filled_by(lengths.size, passage => @counts.get((guest, story, passage)) else 0)
  Heard { passages, seconds: total(passages), length: total(lengths) }
}

fn total(spans: [Int]) -> Int {
  claim result == spans.sum()

  var sum = 0
  for span in spans {
    sum = sum.checked_add(span) else panic("no memory holds enough passages to overflow")
  }

  sum
}

// The tally counts each line of the story that the guest has heard, once.
pub spec fn Telling.is_tally(self, guest: Size, story: Size, tally: Heard) -> Bool {
  lengths = @stories[story].passages
  tally.passages.size == lengths.size
    and tally.seconds == tally.passages.sum()
    and tally.length == lengths.sum()
    and every passage, length in lengths {
      tally.passages[passage] == lines_heard(@heard, guest, story, passage, length)
    }
}

spec fn lines_heard(
  heard: Set<(Size, Line)>,
  guest: Size,
  story: Size,
  passage: Size,
  length: Int,
) -> Int {
  range_list(0, length).count(second => heard.has((guest, Line { story, passage, second })))
}

// A line that's new to a guest adds one to what they've heard of its passage, and to nothing else.
proof fn one_more_line(
  before: Set<(Size, Line)>,
  after: Set<(Size, Line)>,
  guest: Size,
  line: Line,
  other: Size,
  story: Size,
  passage: Size,
  length: Size,
) {
  require not before.has((guest, line))
  require every key: (Size, Line) { after.has(key) == (before.has(key) or key == (guest, line)) }
  claim lines_heard(after, other, story, passage, length)
    == lines_heard(before, other, story, passage, length)
      + Int((other, story, passage) == (guest, line.story, line.passage) and line.second < length)

  if length > 0 {
    one_more_line(before, after, guest, line, other, story, passage, length - 1)
  }
}
