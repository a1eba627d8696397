import icons { Icon }
import ./catalog
import ./fixes { Fix }

pub view EditButton(fix: Fix) {
  <button
    class="icon small ghost"
    aria-label="Edit {fix.title}"
    data-tip="See or edit its steps"
    on.click={catalog.open(fix)}
  >
    <Icon name={icons.pencil}/>
  </button>
}
