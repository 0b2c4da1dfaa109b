// The gardener's round for today.
import locale
import ./layout { PatioLayout }
import ../../src/patios

view Today(patio_id: Text) at "/patios/{patio_id}" in PatioLayout {
  live patio = await Server.patios.overview(patio_id)

  <title>"Today's round"</title>
  <hgroup><h1>"Today's round"</h1><p>{locale.date(@patio.today, :full)}</p></hgroup>
}
