test ink {
  Share { percent: 0, has_ink: false }  => "no ink"
  Share { percent: 0, has_ink: true }   => "under 1% of the ink"
  Share { percent: 1, has_ink: true }   => "1% of the ink"
  Share { percent: 100, has_ink: true } => "100% of the ink"
}
