import server/scenarios { TestClient, anonymous }
import ./cast { Cast, cast, queue_up }
import ./main { play }

// The desk that the ticket's cases start on.
fn three_requests() -> Cast {
  people = cast()
  queue_up(people.fay, people.ana, "Month-end pack", 8)
  queue_up(people.fay, people.ana, "Cash forecast", 8)
  queue_up(people.sam, people.ana, "Pipeline by region", 8)
  people
}

fn looked_up(reader: TestClient, numbers: [Int]) -> List<Text> {
  reader.send(Server.links.to_requests(Set.of(numbers))).map(it => "{it.number} {it.title else ""}")
}

test "the team can look up any request, and a lead just their own department's" with scenarios {
  play(() => {
    Cast { manager, ana, fay, sam } = three_requests()
    numbers = [3, 1, 4, 0, -1, 1, Int.max_value()]
    for reader in [manager, ana] {
      expect looked_up(reader, numbers) == ["3 Pipeline by region", "1 Month-end pack"]
    }

    expect looked_up(fay, numbers) == ["1 Month-end pack"]
    expect looked_up(sam, numbers) == ["3 Pipeline by region"]
    expect looked_up(anonymous(), numbers) fails e and e.kind is :signed_out
  })
}
