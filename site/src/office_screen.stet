// One office's page.
import ../../src/account
import ../../src/offices
import ./layout { Shell }
import ./office_management { Management }
import ./words { local }

view OfficeScreen(id: Text) at "/offices/{id}" in Shell {
  live office = await Server.offices.one(id)
  live me = await Server.account.me()

  <title>{local(@office.profile.name)}</title>
  <header>
    <hgroup>
      <h1>{local(@office.profile.name)}</h1>
      <p>{local(@office.profile.location)}</p>
    </hgroup>
  </header>
  if @me?.is_coordinator == true { <Management id={id} profile={@office.profile}/> }
}
