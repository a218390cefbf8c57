// Every office in the ministry.
import icons { Icon }
import messages { translate }
import ../../src/account
import ../../src/offices
import ./layout { Shell }
import ./office_management { NewOfficeDialog }
import ./words { local }

view DirectoryScreen() at "/offices" in Shell {
  live listings = await Server.offices.list()
  live me = await Server.account.me()
  var is_adding = false

  <title>{translate("Offices")}</title>
  <header>
    <h1>{translate("Offices")}</h1>
    if @me?.is_coordinator == true {
      <button class="primary" on.click={@is_adding = true}>
        <Icon name={icons.plus}/>
        {translate("Add an office")}
      </button>
    }
  </header>
  if @listings.is_empty() {
    <p class="empty">{translate("No offices have been listed yet.")}</p>
  }
  <ul class="list">
    for listing in @listings {
      <li><a href="/offices/{listing.id}">{local(listing.profile.name)}</a></li>
    }
  </ul>
  if @is_adding { <NewOfficeDialog on.close={@is_adding = false}/> }
}
