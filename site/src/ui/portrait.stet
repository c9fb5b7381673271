import ../art/coats
import ../art/shapes { Picture }
import ../rules/pigs { Coat }

pub view Portrait(coat: Coat) {
  <Picture class="portrait" shapes={coats.guinea_pig(coat)} frame="-52 -74 110 78"/>
}
