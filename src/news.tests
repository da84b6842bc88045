fn seen(at: Turns, revision: Size) -> Sighting {
  Sighting { at, revision, company: "blue", place: Place(0), activity: :halted }
}

test "the latest sighting is kept, in whatever order they come" {
  for (earlier, later) in [(seen(1, 0), seen(2, 0)), (seen(2, 0), seen(2, 1))] {
    for order in [[earlier, later], [later, earlier]] {
      var news = News.new()
      for sighting in order { news.learn("ann", sighting) }
      expect news.about("ann") == later
    }
  }
}

test "of two sightings in one turn, the one after the order wins" {
  (before, after) = (of("ann", seen(2, 0)), of("ann", seen(2, 1)))
  for (known, heard) in [(before, after), (after, before)] {
    var news = copy known
    news.absorb(heard)
    expect news == after
  }
}
