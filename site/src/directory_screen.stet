// Every office in the ministry.
import locale
import messages { translate }
import ../../src/offices
import ./layout { Shell }

view DirectoryScreen() at "/offices" in Shell {
  live listings = await Server.offices.list()

  <title>{translate("Offices")}</title>
  <h1>{translate("Offices")}</h1>
  if @listings.is_empty() {
    <p class="empty">{translate("No offices have been listed yet.")}</p>
  }
  <ul class="list">
    for listing in @listings {
      <li>{listing.profile.name.in_language(locale.language())}</li>
    }
  </ul>
}
