import browser
import ../paint/cameo { paint_cameo }
import ../rules/customers { Customer }

pub view Cameo(customer: Customer) {
  <canvas
    class="cameo"
    role="img"
    aria-label="A silhouette of {customer.title}"
    on.mount={paint_cameo(element, customer.style)}
  ></canvas>
}
