// The people and the artwork that most scenes start from.
import server/scenarios { TestClient }
import ./account { signed_in }
import ./model/artwork { Label }
import ./model/shares { Shares }
import ./people { invited }
import ./register { Allotment }

pub data Collector { client: TestClient, id: Text }

pub fn collector(name: Str) -> Collector {
  (client, id) = invited(name)
  Collector { client, id }
}

pub fn Collector.with_shares(self, shares: Shares) -> Allotment {
  Allotment { owner_id: @id, shares }
}

// Of the 100 shares in "Blue Harbor", Ann has 40, Bo 25, Cy 20 and Di 15.
pub data Gallery {
  director: TestClient,
  ann: Collector,
  bo: Collector,
  cy: Collector,
  di: Collector,
  artwork_id: Text,
}

pub const blue_harbor = Label { title: "Blue Harbor", artist: "Ines Varga", year: "1962" }

pub fn new_gallery() -> Gallery {
  director = signed_in("director")
  (ann, bo, cy, di) = (collector("Ann"), collector("Bo"), collector("Cy"), collector("Di"))
  owners: List<Allotment> = [
    ann.with_shares(40), bo.with_shares(25), cy.with_shares(20), di.with_shares(15),
  ]
  artwork_id = director.send(Server.register.add(blue_harbor, owners))
  Gallery { director, ann, bo, cy, di, artwork_id }
}
