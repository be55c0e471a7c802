// The first screen, which has a card for each region.
import icons { Icon }
import ../../src/account
import ../../src/regions
import ./layout { Shell }

view DeskScreen() at "/" in Shell {
  live all_regions = await Server.regions.list()
  live is_lead = await Server.account.is_lead()

  <header>
    <h1>"The desk"</h1>
    if @is_lead {
      <a class="button" href="/new-region"><Icon name={icons.plus}/>"Add a region"</a>
    }
  </header>
  if @all_regions.is_empty() {
    <div class="empty"><h2>"There are no regions yet"</h2></div>
  }
  for named in @all_regions {
    <article class="card"><h2>{named.region.name}</h2></article>
  }
}
