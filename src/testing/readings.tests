// What a scene reads back. A name that ends in `_on` reads a screen, and the others ask the server.
import test_tabs { BrowserTab, css }
import time { Date }
import server/scenarios { TestClient }
import ../plans
import ../pots
import ./samples { names }

pub fn id_of(client: TestClient, patio: Str, name: Str) -> Text {
  listed = client.send(Server.pots.list(patio))
  listed.first_where(it => it.details.name == name)?.id else panic("there's no {name}")
}

// Whether the pot is wilting, and the days that it has left.
pub fn how_is(client: TestClient, patio: Str, name: Str) -> (Bool, Int) {
  state = client.send(Server.pots.status(patio, id_of(client, patio, name)))
  (state.is_wilting, state.days_left)
}

pub fn round_of(client: TestClient, patio: Str) -> List<Text> {
  client.send(Server.plans.today(patio)).plan.round.map(it => Text(it.details.name))
}

pub fn helpers_early(client: TestClient, patio: Str) -> List<Text> {
  names(client.send(Server.plans.today(patio)).plan.for_helper.early)
}

pub fn weeks_limits(client: TestClient, patio: Str) -> List<Int> {
  client.send(Server.plans.ahead(patio)).week.map(it => it.limit)
}

pub fn named_by(client: TestClient, patio: Str) -> List<(Text, Date, Int)> {
  client.send(Server.plans.warning(patio)).pots.map(it => (copy it.name, it.first_day, it.days))
}

pub fn round_on(tab: BrowserTab) -> List<Text> { tab.texts(css(".round .name")) }

pub fn legend_on(tab: BrowserTab) -> List<Text> { tab.texts(css(".legend li")) }

pub fn warning_on(tab: BrowserTab) -> List<Text> {
  tab.texts(css(".dry-warning :is(h2, li a, li small, .suggestion)"))
}
