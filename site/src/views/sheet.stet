import icons { Icon }
import widgets/dialog

// A paper that's laid over the chamber to be read.
pub view Sheet(title: Str, on.close, children: view()) {
  <dialog.Dialog class="reading" aria-label={title} on.close={on.close()}>
    <header>
      <h2>{title}</h2>
      <button class="ghost icon" aria-label="Close" on.click={on.close()}>
        <Icon name={icons.x}/>
      </button>
    </header>
    children()
  </dialog.Dialog>
}
