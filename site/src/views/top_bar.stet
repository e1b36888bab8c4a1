import icons { Icon }
import widgets/menus
import ../samples/samples { Sample }
import ../session
import ../source { Source }
import ./editor { show_editor, show_problems }
import ./finder { Finder }
import ./help { show_help }

pub view TopBar() {
  <header>
    <h1><span class="logo"><Icon name={icons.anchor}/></span>"Why Is This Still Alive"</h1>
    <Finder key={session.times_opened}/>
    <menus.Menu aria-label="Choose a snapshot">
      view label() {
        {session.origin.title()} <Icon name={icons.chevron_down}/>
      }
      for sample in Sample.all { <Choice choice={:sample(sample)}/> }
      if not session.pasted.is_empty() { <Choice choice={:pasted}/> }
    </menus.Menu>
    <button on.click={show_editor()}>
      <Icon name={icons.clipboard_paste}/>
      if session.pasted.is_empty() { "Paste your own" } else { "Edit your own" }
    </button>
    <button class="icon" aria-label="Help" data-tip="Help" on.click={show_help()}>
      <Icon name={icons.circle_help}/>
    </button>
  </header>
}

// Choosing the snapshot that's already open leaves its cuts alone.
view Choice(choice: Source) {
  is_open = choice == session.origin

  <menus.RadioItem
    checked={is_open}
    on.click={if not is_open and not session.switch_to(choice) { show_problems() }}
  >
    {choice.title()}
  </menus.RadioItem>
}
