// A student's table of readings, which carries uncertainty through to a rounded result.
import widgets/toasts
import ./bench
import ./views/column_dialog { ColumnDialog }
import ./views/observations { Observations }

view Page() {
  <main class="bench">
    <h1>{bench.lab.title}</h1>
    <Observations/>
    <ColumnDialog/>
    <toasts.ToastList/>
  </main>
}
