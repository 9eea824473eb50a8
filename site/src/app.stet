import widgets/toasts
import widgets/tooltips
import ./editor/editor { Editor }

view Page() {
  <div class="dark">
    <Editor/>
    <toasts.ToastList/>
    <tooltips.Tooltips/>
  </div>
}
