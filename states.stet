// Holds a stripe's state bytes, in memory that follows the ones that aren't freed.
//
// Each byte has a position, which is never given out again. A freed byte is only marked at first,
// or cut out of its run. Once enough are, the others are packed together, and a list of runs says
// where they've gone.

import ./room { Allowance, is_worth_packing }

// What a freed byte reads as, whether it's still there or not.
internal const freed: u8 = 64

// The bytes that a Run takes.
const run_cost = 16

// The room for new bytes. In all the stripes together, that's under 1 MB.
const most_spare_bytes = 4096

// Cutting bytes out takes no longer for more of them, but makes some others slower to find. So up
// to this many are marked instead.
const most_to_mark = 4096

internal type States {
  bytes: List<u8> = [],
  // A copy of the last run. That has every byte until some are dropped, and all the newer ones.
  last: Run = Run { first: 0, offset: 0 },
  runs: List<Run> = [Run { first: 0, offset: 0 }],
  allowance: Allowance = Allowance.new(most_spare_bytes),
  // The most memory that packing could save.
  waste: Size = 0,
}
  claim @has_true_runs()

// The positions from `first` on have the bytes from `offset` up to the next run's. Any that are
// left before the next run were freed. A run with no positions has bytes that were cut out.
type Run { first: Size, offset: Size }

// This is opaque so that a caller's proofs needn't know where a byte is.
internal spec fn States.byte_at(self, at: Int) -> u8 {
  opaque
  if not (0 <= at < @size()) { return 0 }
  run = run_of(@runs, at)
  index = @index_in(run, at)
  if index < @bytes_end(run) { @bytes.get(index) else 0 } else { freed }
}

internal fn States.new() -> States {
  claim result.size() == 0 and every at: Int { result.byte_at(at) == 0 }

  States {}
}

// Counts the positions, including the freed ones.
internal inline fn States.size(self) -> Int { @last.first + (@bytes.size - @last.offset) }

internal inline fn States.get(self, at: Int) -> u8 {
  claim 0 <= at < @size() and result == @byte_at(at)

  if @index_of(at) is some(index) { @bytes[index] } else { freed }
}

// Changes a byte that isn't freed, by clearing some bits and then setting some.
internal inline fn States.change(edit self, at: Int, cleared: u8, set: u8) {
  claim 0 <= at < @size() and @size() == (old self).size()
  claim ((old self).byte_at(at) & freed) == 0
  claim @byte_at(at) == ((old self).byte_at(at) & ~cleared) | set
  claim every other: Int { other == at or @byte_at(other) == (old self).byte_at(other) }

  if @index_of(at) is some(index) and (@bytes[index] & freed) == 0 {
    @bytes[index] = (@bytes[index] & ~cleared) | set
  } else {
    panic("a freed byte isn't changed")
  }
}

// Replaces a byte if it's as expected, and can be found without a search.
internal inline fn States.try_swap(edit self, at: Int, from: u8, to: u8) -> Bool {
  claim @size() == (old self).size()
  claim if result {
    0 <= at < @size() and (old self).byte_at(at) == from and @byte_at(at) == to
  } else {
    identical(self, old self)
  }

  claim every other: Int { other == at or @byte_at(other) == (old self).byte_at(other) }

  edit byte = @bytes[@quick_index_of(at) else return false]
  if byte != from { return false }
  byte = to
  true
}

// Fetches the byte at a position if that's in the last run, and otherwise some other or none.
internal inline fn States.prefetch(self, at: Int) {
  @bytes.prefetch(at - @last.first + @last.offset)
}

// Returns the bytes of some positions, none of which is freed.
internal fn States.between(self, start: Int, end: Int) -> [u8] {
  claim result.size == end - start and 0 <= start
  claim every at in start..end { at < @size() and result[at - start] == @byte_at(at) }

  @rest_of_run(start)[..end - start]
}

// Adds bytes of 0, if there are fewer positions than this.
internal fn States.grow_to(edit self, size: Int) {
  claim @size() == max(size, (old self).size())
  claim every at: Int { @byte_at(at) == (old self).byte_at(at) }

  more = size - @size()
  if more <= 0 { return }
  @allowance.reserve(edit @bytes, more)
  @bytes.grow_by(more, 0)
}

// Frees some positions, none of which is freed yet. They needn't have been given bytes.
internal inline fn States.free(edit self, start: Int, end: Int) {
  require 0 <= start < end
  claim @size() == max(end, (old self).size())
  claim every at: Int {
    @byte_at(at) == if start <= at < end { freed } else { (old self).byte_at(at) }
  }

  @grow_to(start)

  // These may have been all that was left of a run.
  @waste += min(end, @size()) - start + run_cost
  if end <= @size() and end - start <= most_to_mark {
    @mark_freed(start, end)
  } else {
    @cut_out(start, end)
  }
}

internal fn States.is_wasteful(self) -> Bool {
  is_worth_packing(@waste, @bytes.size + @runs.size * run_cost)
}

// Drops the freed bytes if there are enough of them. That copies all the others.
internal fn States.pack(edit self) {
  claim @size() == (old self).size()
  claim every at: Int { @byte_at(at) == (old self).byte_at(at) }

  if @is_wasteful() { self = @packed() }
}

fn States.mark_freed(edit self, start: Int, end: Int) {
  claim @size() == (old self).size()
  claim every at: Int {
    @byte_at(at) == if start <= at < end { freed } else { (old self).byte_at(at) }
  }

  run = @find_run(start)
  index = @index_in(run, start)
  @bytes[..@bytes_end(run)][index..index + (end - start)].fill(freed)
}

// Leaves the bytes of some positions to a run that has none, without touching them.
fn States.cut_out(edit self, start: Int, end: Int) {
  require 0 <= start < end and start <= @size()
  claim @size() == max(end, (old self).size())
  claim every at: Int {
    @byte_at(at) == if start <= at < end { freed } else { (old self).byte_at(at) }
  }

  run = @find_run(start)
  cut = Run { first: end, offset: @index_in(run, start) }
  rest = Run { first: end, offset: cut.offset + @between(start, min(end, @size())).size }
  if run == @runs.size - 1 { @last = rest }
  @runs.reserve_exact(2)
  @runs.insert(run + 1, cut)
  @runs.insert(run + 2, rest)
  @waste += 2 * run_cost
}

// Returns the same states, with no more memory for each gap than a run takes.
fn States.packed(self) -> States {
  claim result.size() == @size() and every at: Int { result.byte_at(at) == @byte_at(at) }

  var packed = States.new(), at = 0
  packed.bytes.reserve_exact(@count_unfreed())
  while at < @size() {
    invariant packed.size() <= at <= @size()
    invariant every done in 0..at {
      @byte_at(done) == if done < packed.size() { packed.byte_at(done) } else { freed }
    }

    rest = @rest_of_run(at)
    if rest.find_where(byte => byte != freed) is some(skipped) {
      kept = rest[skipped..][..rest[skipped..].find_or_end(freed)]
      packed.add(at + skipped, kept)
      at += skipped + kept.size
    } else {
      at = @runs_end(@find_run(at))
    }
  }

  packed.add(at, [])
  packed.runs.shrink_to_fit()
  packed.allowance.shrink(edit packed.bytes)
  packed
}

fn States.count_unfreed(self) -> Int {
  var count = 0
  for at, run in @runs {
    if run.first < @runs_end(at) {
      count += @bytes[run.offset..@bytes_end(at)].count(byte => byte != freed)
    }
  }

  count
}

// Adds bytes from a position on. Any positions that this passes over are freed.
fn States.add(edit self, first: Int, bytes: [u8]) {
  require first >= @size()
  claim @size() == first + bytes.size
  claim every at in 0..first {
    @byte_at(at) == if at < (old self).size() { (old self).byte_at(at) } else { freed }
  }

  claim every at in first..@size() { @byte_at(at) == bytes[at - first] }

  // A short gap takes less memory as it is, and keeps the search for a run short.
  if first - @size() > run_cost {
    @last = Run { first, offset: @bytes.size }
    @runs.push(@last)
  } else {
    @bytes.grow_by(first - @size(), freed)
  }

  @bytes.extend(bytes)
}

// Returns none if the position's byte has been dropped.
inline fn States.index_of(self, at: Int) -> Int? { @quick_index_of(at) else @search_for(at) }

// Finds a byte in the last run, or in the first, which usually has a program's lasting tables.
inline fn States.quick_index_of(self, at: Int) -> Int? {
  if at >= @last.first { return at - @last.first + @last.offset }
  if at < @bytes_end(0) { at } else { none }
}

fn States.search_for(self, at: Int) -> Int? {
  run = @find_run(at)
  index = @index_in(run, at)
  if index < @bytes_end(run) { index } else { none }
}

// Returns the bytes from a position to the end of its run, or none if its own has been dropped.
fn States.rest_of_run(self, at: Int) -> [u8] {
  run = @find_run(at)
  end = @bytes_end(run)
  @bytes[min(@index_in(run, at), end)..end]
}

fn States.find_run(self, at: Int) -> Size {
  claim result == run_of(@runs, at)

  if at >= @last.first { return @runs.size - 1 }
  @runs.partition_point(run => run.first <= at) - 1
}

fn States.index_in(self, run: Int, at: Int) -> Int { at - @runs[run].first + @runs[run].offset }

fn States.bytes_end(self, run: Int) -> Int { @runs.get(run + 1)?.offset else @bytes.size }

fn States.runs_end(self, run: Int) -> Int { @runs.get(run + 1)?.first else @size() }

spec fn run_of(runs: [Run], at: Int) -> Int { runs.partition_point(run => run.first <= at) - 1 }

// The runs are in order, and each one's bytes fit in its positions, unless they were cut out.
spec fn States.has_true_runs(self) -> Bool {
  opaque
  @runs.first() == Run { first: 0, offset: 0 }
    and @runs.last() == @last
    and @last.offset <= @bytes.size
    and every early in 0..@runs.size {
      every late in early + 1..@runs.size {
        @runs[early].offset <= @runs[late].offset and @runs[early].first <= @runs[late].first
      }
    }
    and every late in 1..@runs.size {
      (late > 1 and @runs[late].first == @runs[late - 1].first)
        or @runs[late].offset - @runs[late - 1].offset < @runs[late].first - @runs[late - 1].first
    }
}
