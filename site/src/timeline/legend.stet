import icons { Icon }

pub view Legend() {
  <footer>
    <p>"Drag a job to move it, or drag along the days to move through time."</p>
    <ul aria-label="Key">
      <li><span class="key drying"></span>"Drying"</li>
      <li><span class="key inspection"><Icon name={icons.clipboard_check}/></span>"Inspection"</li>
      <li><span class="key recorded"><Icon name={icons.check}/></span>"Recorded"</li>
      <li><span class="key hatched"></span>"Gets buried"</li>
      <li><span class="key clear-slot"></span>"Earliest clear slot"</li>
      <li><span class="key absent"></span>"Residents agreed to be away"</li>
      <li><span class="key off-hours"></span>"Nights and weekends"</li>
    </ul>
  </footer>
}
