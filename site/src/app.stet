// A student's table of readings, which carries uncertainty through to a rounded result.
import widgets/toasts
import widgets/tooltips
import ./bench
import ./views/column_dialog { ColumnDialog }
import ./views/graph { Graph }
import ./views/observations { Observations }
import ./views/result { Result }

view Page() {
  <main class="bench">
    <h1>{bench.lab.title}</h1>
    <div class="spread">
      <div class="side"><Observations/></div>
      <div class="side"><Result/><Graph/></div>
    </div>
    <ColumnDialog/>
    <toasts.ToastList/>
    <tooltips.Tooltips/>
  </main>
}
