// Divides a sequencing run among samples, and turns the shares into volumes to pipette.
import ./views/samples { Samples }

view Page() {
  <main>
    <h1>"Pool Shares"</h1>
    <Samples/>
  </main>
}
