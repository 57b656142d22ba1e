// Spreads the items of the list along the rail. It knows nothing of sections, labels or snapping.
import ./units { Extent, Length }

// A stretch of the rail, and the items that it leads to. Its first `hold` pixels, where a label is
// drawn, all lead to its first item. Its items are spread evenly over the rest.
pub data Band { start: Length, length: Extent, hold: Length, first_item: Size, item_count: Size }

pub fn Band.end(self) -> Int { @start + @length }

pub fn Band.end_item(self) -> Int { @first_item + @item_count }

// Spreading items evenly leaves a band's last few with no pixel, if there are more items than
// pixels. The last band has nothing below it to reach them by, so it ends right on its last item.
pub fn Band.item_at(self, position: Int, is_last: Bool) -> Int {
  require @start <= position < @end()
  claim @first_item <= result <= max(@first_item, @end_item() - 1)
  claim if position < @start + @hold { result == @first_item }
  claim if is_last and position == @end() - 1 and @hold < @length and @item_count > 0 {
    result == @end_item() - 1
  }

  past_hold = position - @start - @hold
  if past_hold < 0 { return @first_item }
  pixels = @length - @hold
  if is_last and @item_count > pixels {
    if pixels == 1 { return @end_item() - 1 }
    return @first_item + Int(i128(past_hold) * (@item_count - 1) / (pixels - 1))
  }

  @first_item + Int(i128(past_hold) * @item_count / pixels)
}

// Bands that cover the rail and the list, both in order and with nothing left out.
pub type Track {
  pub readonly bands: List<Band>,
  pub readonly length: Length,
  pub readonly item_count: Size,
}
  claim @length == (if @bands.last() is some(band) { band.end() } else { 0 })
  claim @item_count == (if @bands.last() is some(band) { band.end_item() } else { 0 })
  claim if @bands.first() is some(band) { band.start == 0 and band.first_item == 0 }
  claim every i in 1..@bands.size {
    @bands[i].start == @bands[i - 1].end() and @bands[i].first_item == @bands[i - 1].end_item()
  }
  claim every i, band in @bands {
    every j in 0..i {
      @bands[j].end() <= band.start and @bands[j].end_item() <= band.first_item
    }
  }

pub fn Track.new() -> Track { Track { bands: [], length: 0, item_count: 0 } }

// Adds a band below the others, for the next `item_count` items of the list.
pub fn Track.push(edit self, length: Extent, hold: Length, item_count: Size) {
  claim @length == old @length + length and @item_count == old @item_count + item_count
  claim @bands
    == old @bands
      + [Band { start: old @length, length, hold, first_item: old @item_count, item_count }]

  @bands.push(Band { start: @length, length, hold, first_item: @item_count, item_count })
  @length += length
  @item_count += item_count
}

// Whether every band leads to an item. A band with no items of its own, such as that of a year's
// label, leads to the first item below it.
pub spec fn Track.is_complete(self) -> Bool { @bands.last() is some(band) and band.item_count > 0 }

// A finger can slide off either end of the rail, which leads to that end of the list. If the rail
// has only one pixel, that leads to the first item.
pub fn Track.item_at(self, position: Int) -> Int {
  proved require @is_complete()
  claim 0 <= result < @item_count
  claim if position <= 0 { result == 0 }
  claim if position >= @length { result == @item_count - 1 }
  claim every band in @bands {
    if position > 0 and band.start <= position < band.end() {
      result == band.item_at(position, is_last: band.end() == @length)
    }
  }

  if position <= 0 { return 0 }
  if position >= @length { return @item_count - 1 }
  band = @bands[@bands.partition_point(each => each.end() <= position)]
  band.item_at(position, is_last: band.end() == @length)
}

pub proof fn never_runs_backward(track: Track, upper: Int, lower: Int) {
  require track.is_complete(), upper <= lower
  claim track.item_at(upper) <= track.item_at(lower)
}

// Returns the band that has the item, joined to the bands above it that have no items of their own.
// Those lead to its first item, so a finger on the rail has to cross them too.
pub fn Track.whole_band_of(self, item: Int) -> Band {
  require 0 <= item < @item_count
  claim result.first_item <= item < result.end_item() <= @item_count

  own = @bands[@bands.partition_point(band => band.end_item() <= item)]
  start = @bands[@bands.partition_point(band => band.first_item < own.first_item)].start
  Band { ..own, start, length: own.end() - start, hold: own.start + own.hold - start }
}
