import icons { Icon }

pub view Toolbar() {
  <header>
    <h1><Icon name={icons.layers}/>"Before It Gets Covered"</h1>
  </header>
}
