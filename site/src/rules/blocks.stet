// Blocks of scaffold, and how levels that have something in common are stacked into them.
import ./building { Bay }
import ./spans { Span }

// Some neighboring levels of a bay, over a stretch of weeks.
pub data Block { bay: Bay, lowest: Int, highest: Int, span: Span }

pub fn Block.levels(self) -> Int { @highest - @lowest + 1 }

pub fn Block.has_level(self, level: Int) -> Bool { @lowest <= level <= @highest }

// Joins each item to its equals on the levels straight above it. The blocks are in order of time.
pub fn stack<T: Equal + Copy + Owned>(
  bay: Bay,
  levels: [List<T>],
  span_of: fn(T) -> Span,
) -> List<(Block, T)> {
  claim every (block, item) in result {
    block.bay == bay and block.span == span_of(item) and is_stack_of(levels, block, item)
  }

  claim every i, items in levels {
    every item in items { is_stacked(result, i + 1, item) }
  }

  spec has_no_repeats = every items in levels { items.all_distinct(item => item) }
  claim if has_no_repeats { result.all_distinct(((block, item)) => (block.lowest, item)) }

  var blocks = List<(Block, T)>()
  for i, items in levels {
    invariant every (block, _) in blocks { block.lowest <= i }
    invariant if has_no_repeats { blocks.all_distinct(((block, own)) => (block.lowest, own)) }
    invariant every (block, item) in blocks { is_stack_of(levels, block, item) }

    // An item that's skipped is already in a block from below, which goes as high as it can.
    invariant every lower in 0..i {
      every item in levels[lower] { is_stacked(blocks, lower + 1, item) }
    }

    for at, item in items {
      invariant every (block, own) in blocks {
        block.lowest <= i or (block.lowest == i + 1 and items[..at].has(own))
      }

      if i > 0 and levels[i - 1].has(item) { continue }
      height = levels[i..].find_where(above => not above.has(item)) else (levels.size - i)
      blocks.push((Block { bay, lowest: i + 1, highest: i + height, span: span_of(item) }, item))
    }
  }

  blocks.sort_by(((block, _)) => block.span.from)
  blocks
}

// Whether all of the block's levels have the item, and neither the one above nor the one below
// does.
pub spec fn is_stack_of<T: Equal>(levels: [List<T>], block: Block, item: T) -> Bool {
  1 <= block.lowest <= block.highest <= levels.size
    and (every i in block.lowest - 1..block.highest { levels[i].has(item) })
    and (block.lowest == 1 or not levels[block.lowest - 2].has(item))
    and (block.highest == levels.size or not levels[block.highest].has(item))
}

pub spec fn is_stacked<T: Equal>(blocks: [(Block, T)], level: Int, item: T) -> Bool {
  any (block, own) in blocks { own == item and block.has_level(level) }
}
