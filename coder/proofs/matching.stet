// What keeps the matcher's indexes in range, and its walks finite.

part of matching

// Whether each edge is the map's, and each link and `via` leads somewhere.
spec fn Matcher.is_for(self, map: RoadMap) -> Bool {
  @history.has(@off_road.link)
    and (every guess in @guesses { @can_follow(map, guess) and guess.via == no_link })
    and (every offer in @offers { @can_follow(map, offer) })
    and (every arrival in @frontier.items() {
      @knows(map, arrival.edge, arrival.link, arrival.via)
    })
    and lead_back(@reached)
}

spec fn Matcher.knows(self, map: RoadMap, edge: Edge, link: Int, via: Int) -> Bool {
  map.has(edge) and @history.has(link) and no_link <= via < @reached.size
}

spec fn Matcher.can_follow(self, map: RoadMap, guess: Guess) -> Bool {
  @knows(map, guess.edge, guess.link, guess.via)
    and 0 <= guess.offset <= map.line(guess.edge).length
}

spec fn lead_back(reached: [Arrival]) -> Bool {
  every at, arrival in reached { no_link <= arrival.via < at }
}
