// Sums up any number of block counts in a short vector, by a random projection.
//
// Each block has a fixed direction that looks random. A signature adds up those directions, each
// scaled by the square root of its block's share of the instructions. So intervals with the same
// mix of blocks are 0 apart, and those with none in common are about 1.4 apart, however many blocks
// they have. Without the root, any two stretches of sprawling code would look alike.
import splitmix
import ./counts { BlockCount }

pub const dimensions = 16

pub type Signature = [F32; dimensions]

pub const origin: Signature = [0.0; dimensions]

pub fn of(blocks: [BlockCount]) -> Signature {
  total = F64(blocks.sum(block => block.instructions()))
  var signature = origin
  for block in blocks {
    scale = F32((F64(block.instructions()) / total).sqrt())
    toward = direction(block.pc)
    for k in 0..dimensions { signature[k] += scale * toward[k] }
  }

  signature
}

// Each coordinate is a byte of the block's hash, centered and scaled for an average length of 1.
fn direction(pc: u32) -> Signature {
  hashes = [splitmix.mix(2 * u64(pc) + 1).le_bytes(), splitmix.mix(2 * u64(pc) + 2).le_bytes()]
  var toward = origin
  for k in 0..dimensions { toward[k] = (F32(hashes[k / 8][k % 8]) - 127.5) / 295.6 }
  toward
}

// Adds the squares in a tree, which suits vector instructions.
pub inline fn squared_distance(a: Signature, b: Signature) -> F32 {
  var sums = [F32(0); 4]
  for part in 0..dimensions / 4 {
    for k in 0..4 {
      difference = a[4 * part + k] - b[4 * part + k]
      sums[k] += difference * difference
    }
  }

  (sums[0] + sums[2]) + (sums[1] + sums[3])
}
