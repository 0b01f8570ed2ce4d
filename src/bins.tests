fn with_harmonics(harmonic_centers: List<Size>) -> Split {
  split(Layout { bin_count: 14, reach: 1, tone_first: 3, tone_end: 6, harmonic_centers })
}

test "each thing has the bins around it, and the rest are noise" {
  expect with_harmonics([8, 13]) == Split {
    offset: [0],
    tone: [3, 4, 5],
    harmonics: [[7, 8, 9], [12, 13]],
    noise: [1, 2, 6, 10, 11],
  }
}

test "a harmonic that folds onto the offset or the tone has only what they leave" {
  expect with_harmonics([0, 4, 6]).harmonics == [[1], [], [6, 7]]
}

test "harmonics that overlap have the bins that are nearest, and a tie goes to the lower one" {
  expect with_harmonics([10, 9]).harmonics == [[10, 11], [8, 9]]
  expect with_harmonics([10, 8, 10]).harmonics == [[9, 10, 11], [7, 8], []]
}

test "with no tone, all but the offset is noise" {
  expect split(Layout { bin_count: 5, reach: 2 })
    == Split { offset: [0, 1], harmonics: [], noise: [2, 3, 4] }
}
