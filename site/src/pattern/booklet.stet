// The sewing pattern, as it's previewed and printed.
import ./chart { Chart }
import ./cover { Cover }

pub view Booklet() {
  <div class="booklet light">
    <article class="leaf"><Cover/></article>
    <article class="leaf"><Chart/></article>
  </div>
}
