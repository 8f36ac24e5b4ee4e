// The terms that every way of finding room for errors shares.
//
// - A line is one count of the summary, named by its position. It can take only one error.
// - A group is the six lines of one wafer and zone, or of one total, with a line for each bin.
// - A spot is somewhere that one error could go: a line, or two lines of one group if the error
//   takes two bins. So spots compete only within a group.
// - A request's candidates are the lines that its spots begin on. If its errors take two bins, a
//   candidate has a spot for each second line that suits it, and otherwise just one.
// - An arrangement has a spot for each error that's requested, with no line in two of them.
import ./bins { Bin }

const lines_per_group = 6

// Groups are numbered from 0, in the summary's order.
pub data Group { number: Int }

pub fn Group.of(line: Int) -> Group { Group { number: line / lines_per_group } }

pub fn Group.line_for(self, bin: Bin) -> Int { lines_per_group * @number + Int(bin) }

pub const line_set_count = 1 << lines_per_group

// Some of one group's lines, with a bit for each.
pub type LineSet = Int where 0 <= it < line_set_count

pub const no_lines: LineSet = 0
pub const all_lines: LineSet = line_set_count - 1

// `request` is a position in the list of requests. `partner` is the line of the error's second bin,
// or `line` again if it takes only one.
pub data Spot { request: Int, line: Int, partner: Int }

pub fn Spot.group(self) -> Group { Group.of(@line) }

pub fn Spot.lines(self) -> LineSet {
  (1 << (@line % lines_per_group)) | (1 << (@partner % lines_per_group))
}

pub fn Spot.is_clear_of(self, taken: LineSet) -> Bool { (taken & @lines()) == no_lines }

pub fn Spot.is_within(self, free: LineSet) -> Bool { (free & @lines()) == @lines() }

// How many errors a request needs, and how many lines each of them takes.
pub data Need { times: Int, lines_each: Int }

// An attempt reached its limit, so there may or may not be an arrangement.
pub data OverLimit {}
