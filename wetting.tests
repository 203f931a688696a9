// Prints whole tiles whose inks have idle limits, and judges each nozzle's rests by the buffers.
import ./scenes { mixed_scene, overlap_scene }

// The hash is from before inks had idle limits.
test "with no idle limits, every buffer, balance and list is as it was" {
  var hash = 0
  for seed in 0..40 {
    scene = if seed % 4 == 0 { overlap_scene(u64(seed)) } else { mixed_scene(u64(seed)) }
    print = scene.print()
    lists = "{print.job.balances()} {print.job.stripes()} {print.job.replacements()}"
    for byte in "{print.fingerprint()} {lists}".bytes {
      hash = (hash * 65_599 + byte) % 1_000_000_007
    }
  }

  expect hash == 434_462_042
}
