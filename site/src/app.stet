import ./screens/glimpses { Glimpses }

view Page() {
  <div class="dark building"><Glimpses/></div>
}
