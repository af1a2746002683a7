import site
import ./client/chooser { Chooser }

const config = site.Config { base: "./" }

view Page() { <Chooser/> }
