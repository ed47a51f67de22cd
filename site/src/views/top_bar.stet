// The bar that stays at the top of the window.
import icons { Icon }
import ../review { Customer }

pub view TopBar() {
  <header class="top-bar">
    <span class="product"><Icon name={icons.radio_tower}/>"Shared Data Pool Review"</span>
    <select aria-label="Customer" value={review.customer} on.change={review.open(value)}>
      for customer in Customer.all {
        <option value={customer.name}>"{customer.label} ({customer.description})"</option>
      }
    </select>
  </header>
}
