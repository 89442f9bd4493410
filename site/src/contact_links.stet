// Whom to ask for at a business, with links that call or mail them.
import icons { Icon }

pub view ContactLinks(person: Str, phone: Str, email: Str) {
  <ul class="contact">
    if not person.is_blank() { <li><Icon name={icons.user}/>{person}</li> }
    if not phone.is_blank() {
      <li><Icon name={icons.phone}/><a href="tel:{phone}">{phone}</a></li>
    }
    if not email.is_blank() {
      <li><Icon name={icons.mail}/><a href="mailto:{email}">{email}</a></li>
    }
    if person.is_blank() and phone.is_blank() and email.is_blank() {
      <li class="muted">"No contact details yet."</li>
    }
  </ul>
}
