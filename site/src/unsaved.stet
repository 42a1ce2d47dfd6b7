// The warning that a reload would lose work.
import icons { Icon }

// A tab is stranded if it can't save again until it's reloaded.
pub table Trouble | outlook: Str {
  failing         | "Storage may be full. Trying again every ten seconds."
  stranded        | "This tab can't save until it's reloaded, and reloading loses the unsaved work."
  prints_stranded | "This tab can't save prints until it's reloaded, and reloading loses the unsaved work."
}

pub view Unsaved(trouble: Trouble) {
  <div class="unsaved" role="alert">
    <p>
      <Icon name={icons.triangle_alert}/><b>"Your work couldn't be saved."</b>" {trouble.outlook}"
    </p>
  </div>
  <p class="flag" aria-hidden="true">"Not saved"</p>
}
