// A student's table of readings, which carries uncertainty through to a rounded result.
import widgets/toasts
import ./bench
import ./views/constants { Constants }
import ./views/readings_table { ReadingsTable }

view Page() {
  <main class="bench">
    <h1>{bench.lab.title}</h1>
    <section class="panel">
      <h2>"Measured once"</h2>
      <Constants/>
      <h2>"Readings"</h2>
      <ReadingsTable/>
    </section>
    <toasts.ToastList/>
  </main>
}
