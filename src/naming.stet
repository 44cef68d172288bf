// Says which operation is meant. A service without `operations` has just one, which has no name.
// A service's own name may have a slash in it, so two Names can be shown alike and still differ.
pub data Name { service: Text, operation: Text? = none }

pub Name is Shown {
  fn text(self) -> Text {
    if @operation is some(operation) { "{@service}/{operation}" } else { @service }
  }
}
