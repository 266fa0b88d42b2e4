// A measurement, which tests nothing. It times a dispatcher's working day of builds, changes and
// lookups. The arguments are the number of days and the regions, and without any it's four days in
// the city and the freight network.
//
// It prints a digest of every answer, so that two builds can be compared, and logs the times.

import random
import routes { Link, Table }
import ./regions { Region, Roads, min_toll }

type Job = build | dearer | cheaper | close | reopen | costs | routes | center

type Dispatcher {
  rng: random.Rng,
  digest: Int = 0,
  spent: List<Duration> = List.filled(Job.all.size, 0s),
  just_used: List<Link> = [],
  closed: Deque<Link> = Deque(),
}

fn main() {
  args = Env.args()
  days = args.first()?.to_int() else 4
  var chosen = args.filter_map(arg => Region.from_name(arg.text()))
  if chosen.is_empty() { chosen = [:city, :freight] }

  for region in chosen {
    roads = regions.roads_of(region)
    var dispatcher = Dispatcher { rng: random.new(2) }
    for _ in 0..days { dispatcher.work(region, roads) }

    negative = roads.links.count(link => link.cost < 0)
    Console.print("{region}: {roads.links.size} links, {negative} negative, {dispatcher.digest}")
    times = Job.all.map(job => "{job} {(dispatcher.spent[Int(job)] / days).ms()}")
    total = dispatcher.spent.sum(time => time.micros()) / days / 1000
    Log.line("{total} ms a day: {times.join(", ")}")
  }
}

fn Dispatcher.work(edit self, region: Region, roads: Roads) {
  var start = Clock.monotonic()
  for _ in 0..2 { @note(Table(region.places, roads.links).cost(0, 1) else -1) }
  var table = Table(region.places, roads.links)
  @spent[Int(Job.build)] += Clock.monotonic() - start

  @just_used.clear()
  for turn in 0..600 {
    job = [Job.dearer, Job.close, Job.cheaper, Job.dearer, Job.cheaper, Job.reopen][turn % 6]
    link = @pick_link(table, roads, is_busy: turn / 6 % 2 == 1)
    start = Clock.monotonic()
    @change(edit table, job, link, region, roads)
    @spent[Int(job)] += Clock.monotonic() - start

    start = Clock.monotonic()
    for _ in 0..5000 {
      @note(table.cost(@rng.below(region.places), @rng.below(region.places)) else -1)
    }

    @spent[Int(Job.costs)] += Clock.monotonic() - start
    start = Clock.monotonic()
    @ask_routes(table)
    @spent[Int(Job.routes)] += Clock.monotonic() - start

    if turn % 20 == 19 {
      start = Clock.monotonic()
      center = table.most_central() else panic("there are places")
      @note(center.place + center.count + center.farthest)
      @spent[Int(Job.center)] += Clock.monotonic() - start
    }
  }
}

fn Dispatcher.note(edit self, answer: Int) { @digest = @digest *% 31 +% answer }

fn Dispatcher.ask_routes(edit self, table: Table) {
  @just_used.clear()
  for _ in 0..200 {
    places = table.place_count()
    way = table.route(@rng.below(places), @rng.below(places)) else continue
    @note(way.cost + way.links.sum(link => link.from))
    if @rng.choice(way.links) is some(link) { @just_used.push(link) }
  }
}

// Returns an open link, which is on a route that was just asked for if it's to be busy.
fn Dispatcher.pick_link(edit self, table: Table, roads: Roads, is_busy: Bool) -> Link {
  if is_busy and @rng.choice(@just_used) is some(link) { return link }
  loop {
    link = @rng.choice(roads.links) else panic("there are links")
    if table.link_cost(link.from, link.to) is some(cost) { return Link { ..link, cost } }
  }
}

fn Dispatcher.change(
  edit self,
  edit table: Table,
  job: Job,
  link: Link,
  region: Region,
  roads: Roads,
) {
  climb = roads.climb(link.from, link.to)
  toll = link.cost - climb
  match job {
    :dearer => table.set_link(Link { ..link, cost: link.cost + @rng.between(1, 2 * toll) })
    :close => {
      _ = table.close_link(link.from, link.to)
      @closed.push_back(link)
    }
    :reopen => table.set_link(@closed.pop_front() else panic("a link was closed"))
    _ if @rng.below(4) == 0 => {
      to = @rng.below(region.places)
      cost = @rng.between(min_toll, region.max_toll) + roads.climb(link.from, to)
      table.set_link(Link { ..link, to, cost })
    }
    else => table.set_link(Link { ..link, cost: climb + max(min_toll, toll / 2) })
  }
}
