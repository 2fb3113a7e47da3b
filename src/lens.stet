// Where the player is looking, and how closely. The bracket is always a whole number of bins, and
// keeps its size on the screen when the bin width changes, like the rim of a magnifying glass.
import ./spectrum { BinWidth, Bracket, Channel, channel_count, widest_bin, widest_bracket }

type BinCount = Int where 1 <= it <= widest_bracket

// Changing the bin width leaves the other fields alone, so changing it back restores the bracket.
pub type Lens { focus: Channel, pub readonly bin_width: BinWidth, wanted_bins: BinCount }

// Starts with the whole spectrum in view.
pub fn Lens.new() -> Lens { Lens { focus: 544, bin_width: widest_bin, wanted_bins: 3 } }

pub fn Lens.bin_count(self) -> Int { channel_count / @bin_width }

fn Lens.most_bins(self) -> Int { widest_bracket / @bin_width }

fn Lens.bracket_bins(self) -> Int { min(@wanted_bins, @most_bins()) }

// Returns the nearest bin to this one at which the bracket can start without leaving the spectrum.
fn Lens.nearest_start(self, bin: Int) -> Int { bin.clamp(0, @bin_count() - @bracket_bins()) }

fn Lens.first_bin(self) -> Int {
  @nearest_start(@focus / @bin_width - (@bracket_bins() - 1) / 2)
}

pub fn Lens.bracket(self) -> Bracket {
  start = @first_bin() * @bin_width
  Bracket { start, end: start + @bracket_bins() * @bin_width }
}

fn Lens.start_at(edit self, bin: Int) {
  middle_bin = @nearest_start(bin) + (@bracket_bins() - 1) / 2
  @focus = middle_bin * @bin_width + @bin_width / 2
}

pub fn Lens.pan(edit self, bins: i16) { @start_at(@first_bin() + bins) }

pub fn Lens.halve_bins(edit self) {
  if @bin_width > 1 { @bin_width /= 2 }
}

pub fn Lens.double_bins(edit self) {
  if @bin_width < widest_bin { @bin_width *= 2 }
}

pub fn Lens.widen(edit self) {
  if @bracket_bins() < @most_bins() { @wanted_bins = @bracket_bins() + 1 }
}

pub fn Lens.narrow(edit self) {
  if @bracket_bins() > 1 { @wanted_bins = @bracket_bins() - 1 }
}

// Moves the bracket to exactly this range, in the widest bins that show it as three or more.
pub fn Lens.aim_at(edit self, target: Bracket) {
  @bin_width = widest_bin
  while @bin_width > 1 and not fits_in_bins(target, @bin_width) { @halve_bins() }
  @wanted_bins = target.size() / @bin_width
  @start_at(target.start / @bin_width)
}

fn fits_in_bins(bracket: Bracket, width: BinWidth) -> Bool {
  bracket.start % width == 0 and bracket.end % width == 0 and bracket.size() >= 3 * width
}
