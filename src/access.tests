import server/access_test { Customer }
import server/scenarios { anonymous }
import server/two_worlds
import ../share/geography { Place, PlaceName }
import ./account { signed_in }
import ./groups
import ./helpers { Crew, correcting_village, khuri_place, place }
import ./main { play }
import ./people { invited }
import ./review
import ./villages

// The crew all work on the same data, so this checks their roles. It finds each export by itself.
test "each route is refused to those whom it isn't for" with scenarios {
  set_time_limit(5m)

  // The board is meant for anyone. board_proofs.stet proves that it shows only what's approved.
  access_test.run(play, set_up_crew, [:shared("/*"), :shared_reply("/_calls/board/*")])
}

// Each list names what its people may use, so that a route that's added later is refused too.
// Before you add a query for visitors, add it to board_proofs.stet.
const not_for_visitors = """
  /_calls/* except /_calls/account/sign_in /_calls/reset/* /_calls/session /_calls/sign_out
  /_calls/board/overview /_calls/board/questions /_calls/board/question /_calls/board/villages
  /_calls/board/village
  """

const not_for_guides = """
  /_calls/* except /_calls/account/* /_calls/reset/* /_calls/session /_calls/sign_out
  /_calls/villages/list /_calls/villages/add /_calls/stops/* /_calls/entries/*
  /_calls/review/waiting_count /_calls/line/list /_calls/board/*
  """

fn set_up_crew(name: Str) -> Customer {
  ((guide, _), (signed_out, _)) = (invited(name), invited("old-{name}"))
  expect signed_out.post("/_calls/sign_out", "").status() == 204

  crew = Crew { guide: copy guide, curator: signed_in("curator") }
  village = place(PlaceName.of(name) else panic("it's short"), "Barmer", 26.0, 71.0)
  id = guide.send(Server.villages.add(village))
  _ = crew.correct_village(id, was => was)
  crew.merge(guide.send(Server.villages.add(Place { ..village, district: "Balotra" })), into: id)
  stop = crew.open(id)
  approved = ["Approved", "Joined", "Rejoined"].map(text => crew.ask(stop, "{text} for {name}?"))
  for question in approved { crew.approve(question) }
  for question in approved[1..] { crew.join(approved[0], question) }
  crew.separate(approved[2])
  crew.decline(crew.ask(stop, "Declined for {name}?"))
  _ = crew.ask(stop, "Waiting for {name}?")
  Customer {
    people: [copy guide],
    staff: [signed_in("curator")],
    staff_only: ["/_calls/people/*"],
    refused: [(signed_out, not_for_visitors), (guide, not_for_guides)],
  }
}

// This plays a scene twice, changing only a secret, and fails if any route then sends an outsider
// something different.
test "only a curator can tell what a guide's email address is" with scenarios {
  set_time_limit(5m)
  two_worlds.run(play, worlds => {
    (curator, (bo, _)) = (signed_in("curator"), invited("bo"))
    _ = worlds.secretly_either(
      owner: curator,
      outsiders: [bo, anonymous()],
      () => curator.post_call(Server.people.invite("Ann", "ann@example.com", :guide)),
      () => curator.post_call(Server.people.invite("Ann", "amy@example.com", :guide)),
    )

    // The test can't make up arguments for these calls.
    crew = Crew { guide: copy bo, curator: copy curator }
    village = bo.send(Server.villages.add(khuri_place))
    seen = crew.seen(crew.ask(crew.open(village), "Water?"))
    _ = bo.post_call(correcting_village(village, khuri_place, khuri_place))
    _ = bo.post_call(Server.villages.merge(crew.seen_merge(village, village)))
    _ = bo.post_call(Server.groups.join(crew.seen_join(1, 2)))
    _ = bo.post_call(Server.groups.separate(1))
    _ = bo.post_call(Server.review.approve(seen))
    _ = bo.post_call(Server.review.decline(seen, ""))
  })
}
