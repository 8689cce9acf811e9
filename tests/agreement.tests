// `answer` expects `find` and `find_by_plain_scan` to agree. test/agreement.stet tries far more
// descriptions, in an optimized build.

import random
import ../bench/oddities
import ../bench/uploads
import ./helpers { answer }

test "the scans agree on an ordinary upload" (seed: u32, kind: uploads.Kind) {
  var rng = random.new(seed)
  video = uploads.video(edit rng, kind)
  _ = answer(video.description, video.seconds)
}

test "the scans agree on an odd description" (seed: u32) {
  var rng = random.new(seed)
  video = oddities.video(edit rng)
  _ = answer(video.description, video.seconds)
}
