// Goes around the screens of one list.
import icons { Icon }
import router
import ../../src/account
import ../../src/lists
import ./layout { AccountLinks, Brand, Layout }

pub view ListLayout(list_id: Text, children: view()) at "/lists/{list_id}" in Layout {
  live name = await Server.account.my_name()
  live list = await Server.lists.summary(list_id)

  task live { await Server.follow_changes() }

  <div class="shell">
    <header>
      <Brand/>
      <nav>
        if @list.own_languages.first() is some(language) {
          <a
            href="/lists/{list_id}/form/{language.id}"
            aria-current={if is_open("form") { "page" }}
          >
            <Icon name={icons.pencil}/>"My form"
          </a>
        }
        <SectionLink list_id={list_id} section="results">
          <Icon name={icons.grid_3x3}/>"Results"
        </SectionLink>
        if @list.is_linguist {
          <SectionLink list_id={list_id} section="groups">
            <Icon name={icons.group}/>"Groups"
          </SectionLink>
          <SectionLink list_id={list_id} section="meanings">
            <Icon name={icons.list}/>"Meanings"
          </SectionLink>
          <SectionLink list_id={list_id} section="languages">
            <Icon name={icons.tree_palm}/>"Languages"
          </SectionLink>
          <SectionLink list_id={list_id} section="settings">
            <Icon name={icons.settings}/>"Settings"
          </SectionLink>
        }
      </nav>
      <AccountLinks name={@name}/>
    </header>
    <main class="flow">
      <p class="breadcrumb"><a href="/">"Word lists"</a>" / {@list.details.title}"</p>
      children()
    </main>
  </div>
}

fn is_open(section: Str) -> Bool { router.segments().get(2) == section }

view SectionLink(list_id: Str, section: Str, children: view()) {
  <a href="/lists/{list_id}/{section}" aria-current={if is_open(section) { "page" }}>
    children()
  </a>
}
