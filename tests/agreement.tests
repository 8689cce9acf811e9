// These compare `find` with `find_by_plain_scan`. test/agreement.stet tries far more
// descriptions, in an optimized build.

import random
import ../bench/oddities
import ../bench/uploads
import ./helpers { expect_agreement }

test "the scans agree on an ordinary upload" (seed: u32, kind: uploads.Kind) {
  var rng = random.new(seed)
  video = uploads.video(edit rng, kind)
  expect_agreement(video.description, video.seconds)
}

test "the scans agree on an odd description" (seed: u32) {
  var rng = random.new(seed)
  video = oddities.video(edit rng)
  expect_agreement(video.description, video.seconds)
}
