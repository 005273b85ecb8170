// Reads the lines of some measurements, without yet asking whether they make a route.
import ./decimals
import ./mistake { Keyword, Mistake }
import ../cliff { max_corners }
import ../kit { Count, Kit, Sling }
import ../plan { max_bolts }

// `height` and `out` are in millimeters from the foot.
pub data CornerNote { line: Int, height: Int, out: Int, is_sharp: Bool }

// `distance` is in micrometers from the corner at position `after`.
pub data BoltNote { line: Int, after: Size, distance: Int, sling: Sling }

pub data BelayerNote { line: Int, out: Int }

pub data Notes {
  corners: List<CornerNote> = [],
  bolts: List<BoltNote> = [],
  belayer: BelayerNote? = none,
  kit: Kit? = none,
}

pub fn Notes.read(text: Str) -> Notes fails Mistake {
  var notes = Notes {}

  // Text that has been through a message or a document can have no-break spaces.
  plain = text.lower_ascii().replace("\u{a0}", " ")
  for index, written in plain.lines() {
    words = written.words().list()
    first = words.first() else continue
    line = index + 1
    match Keyword.from_name(first) else fail Mistake { line, fault: :unknown_word } {
      :corner => notes.add_corner(line, words[1..])
      :bolt => notes.add_bolt(line, words[1..])
      :belayer => notes.add_belayer(line, words[1..])
      :kit => notes.add_kit(line, words[1..])
    }
  }

  notes
}

fn Notes.add_corner(edit self, line: Int, words: [Str]) {
  is_sharp = words.last() == "sharp"
  numbers = if is_sharp { words[..words.size - 1] } else { words }
  [some(height), some(out)] = numbers.map(decimals.read_millimeters)
    else fail Mistake { line, fault: :unreadable(:corner) }
  if @corners.size == max_corners { fail Mistake { line, fault: :too_many_corners } }
  @corners.push(CornerNote { line, height, out, is_sharp })
}

fn Notes.add_bolt(edit self, line: Int, words: [Str]) {
  (distance, length) = match words.map(decimals.read) {
    [some(distance)] => (distance, 18 * decimals.one)
    [some(distance), some(length)] => (distance, length)
    else => fail Mistake { line, fault: :unreadable(:bolt) }
  }

  sling = Sling.all.first_where(sling => sling.centimeters * decimals.one == length)
    else fail Mistake { line, fault: :no_such_sling }
  if @corners.is_empty() { fail Mistake { line, fault: :bolt_before_foot } }
  if @bolts.size == max_bolts { fail Mistake { line, fault: :too_many_bolts } }
  @bolts.push(BoltNote { line, after: @corners.size - 1, distance, sling })
}

fn Notes.add_belayer(edit self, line: Int, words: [Str]) {
  [some(out)] = words.map(decimals.read_millimeters)
    else fail Mistake { line, fault: :unreadable(:belayer) }
  if @belayer is not none { fail Mistake { line, fault: :repeated(:belayer) } }
  @belayer = BelayerNote { line, out }
}

fn Notes.add_kit(edit self, line: Int, words: [Str]) {
  if words.size != Sling.all.size { fail Mistake { line, fault: :unreadable(:kit) } }
  var counts: [Count; 5] = [0; 5]
  for i, word in words {
    count = decimals.read_whole(word) else -1
    if count < 0 { fail Mistake { line, fault: :unreadable(:kit) } }
    counts[i] = Count.of(count) else fail Mistake { line, fault: :too_many_in_kit }
  }

  if @kit is not none { fail Mistake { line, fault: :repeated(:kit) } }
  @kit = Kit { counts }
}
