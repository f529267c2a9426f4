// Who is in the chair, and what has been done to their hair.
import ./rules/customers { Customer, customers }
import ./rules/visit { Visit }

pub var customer: Customer = customers[0]
pub var visit = Visit(customers[0].style)
