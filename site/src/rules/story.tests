const at_home = Standing { country: :aldermark, bank: :north }
const stranded = Standing { country: :aldermark, bank: :south }
const abroad = Standing { country: :serrava, bank: :south }

test "a quiet place has one chapter" {
  story = Story.of(List.filled(301, at_home))
  expect story.chapters == [Chapter { from: 1700, until: 2000, state: at_home }]
  expect story.changes_of_country() == 0 and story.years_stranded() == 0
}

test "a change in the second year or the last gets its chapter" {
  story = Story.of([abroad] + List.filled(99, at_home) + List.filled(200, stranded) + [abroad])
  expect story.chapters.map(chapter => "{chapter.from}-{chapter.until}")
    == ["1700-1700", "1701-1799", "1800-1999", "2000-2000"]
  expect story.standing_in(1799) == at_home and story.standing_in(1800) == stranded
  expect story.changes_of_country() == 2
  expect story.years_in(:aldermark) == 299 and story.years_in(:serrava) == 2
  expect story.years_stranded() == 200 and story.highlight() == 1899
}
