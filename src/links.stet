// Finds the quickest ways through a network, and says what's known of them in terms of its links.
// Walks and drives are both proved from this.
import graph { ShortestPaths }
import ./street_map { Corner }

// Link n joins the corners `ends[n]`, and takes `seconds[n]`.
pub type Links {
  network: graph.Network,
  pub readonly ends: List<(Int, Int)>,
  pub readonly seconds: List<u32>,
  pub readonly is_two_way: Bool,
}
  claim @network.edge_count == @ends.size, @seconds.size == @ends.size
  claim every time in @seconds { time >= 1 }
  claim @network.has_only_edges(@ends, @is_two_way)
  claim every link, (from, to) in @ends {
    @network.has_numbered_edge(from, to, link)
      and if @is_two_way { @network.has_numbered_edge(to, from, link) }
  }

pub fn Links.new(
  corner_count: Size,
  take ends: List<(Int, Int)>,
  take seconds: List<u32>,
  is_two_way: Bool,
) -> Links {
  proved require seconds.size == ends.size, every time in seconds { time >= 1 }
  claim result.ends == ends, result.seconds == seconds, result.is_two_way == is_two_way

  network = if is_two_way {
    graph.Network.undirected(corner_count, ends)
  } else {
    graph.Network.from_edges(corner_count, ends)
  }

  Links { network: network else panic("links end at corners"), ends, seconds, is_two_way }
}

// The quickest way to each corner from the nearest of `starts`.
pub fn Links.search(self, starts: [Corner]) -> ShortestPaths {
  claim @are_quickest(starts, result)

  // allow(slow-guard): there are only a few starts.
  @network.shortest_paths(starts.map(start => Int(start)), @seconds)
}

// The quickest way from each corner to `end`.
pub fn Links.search_back(self, end: Corner) -> ShortestPaths {
  // allow(slow-guard): there's only one start.
  @network.reversed().shortest_paths([end], @seconds)
}

// ## What a search finds

pub spec fn Links.leads(self, link: Int, from: Int, to: Int) -> Bool {
  @ends.get(link) is some(ends) and (ends == (from, to) or (@is_two_way and ends == (to, from)))
}

pub spec fn Links.are_quickest(self, starts: [Corner], paths: ShortestPaths) -> Bool {
  (every start in starts { paths.cost_spec(start) == 0 })
    and @has_last_links(starts, paths)
    and @has_no_shortcut(paths)
}

// Each corner that was reached is a start, or is one link on from another that was reached.
spec fn Links.has_last_links(self, starts: [Corner], paths: ShortestPaths) -> Bool {
  every to: Corner {
    if paths.has_path(to) and not starts.has(to) {
      any link in 0..@ends.size {
        any from: Corner { @is_last_link(paths, link, from, to) }
      }
    }
  }
}

pub spec fn Links.is_last_link(self, paths: ShortestPaths, link: Int, from: Int, to: Int) -> Bool {
  @leads(link, from, to)
    and paths.has_path(from)
    and paths.cost_spec(to) == paths.cost_spec(from) + @seconds[link]
}

spec fn Links.has_no_shortcut(self, paths: ShortestPaths) -> Bool {
  every link in 0..@ends.size {
    every from: Corner {
      every to: Corner {
        if @leads(link, from, to) and paths.has_path(from) {
          paths.cost_spec(to) <= paths.cost_spec(from) + @seconds[link]
        }
      }
    }
  }
}

// A corner below zero would come after a lower one, and so on without end.
pub proof fn Links.is_never_negative(self, starts: [Corner], paths: ShortestPaths, corner: Int) {
  require @are_quickest(starts, paths)
  claim paths.cost_spec(corner) >= 0
  decreases paths.cost_spec(corner) - Int.min_value()

  prove every from: Corner {
    if paths.cost_spec(from) < paths.cost_spec(corner) { paths.cost_spec(from) >= 0 }
  } by {
    @is_never_negative(starts, paths, from)
  }
}
