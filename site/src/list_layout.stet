// Goes around the screens of one list.
import icons { Icon }
import router
import ../../src/account
import ../../src/lists
import ./layout { AccountLinks, Brand, Layout }

pub view ListLayout(list_id: Text, children: view()) at "/lists/{list_id}" in Layout {
  live name = await Server.account.my_name()
  live list = await Server.lists.summary(list_id)

  task live { await Server.follow_changes() }

  <div class="shell">
    <header>
      <Brand/>
      <nav>
        if @list.is_linguist {
          <SectionLink list_id={list_id} section="meanings">
            <Icon name={icons.list}/>"Meanings"
          </SectionLink>
          <SectionLink list_id={list_id} section="languages">
            <Icon name={icons.tree_palm}/>"Languages"
          </SectionLink>
          <SectionLink list_id={list_id} section="settings">
            <Icon name={icons.settings}/>"Settings"
          </SectionLink>
        }
      </nav>
      <AccountLinks name={@name}/>
    </header>
    <main class="flow">
      <p class="breadcrumb"><a href="/">"Word lists"</a>" / {@list.details.title}"</p>
      children()
    </main>
  </div>
}

view SectionLink(list_id: Str, section: Str, children: view()) {
  live is_current = router.segments().get(2) == section

  <a href="/lists/{list_id}/{section}" aria-current={if @is_current { "page" }}>
    children()
  </a>
}
