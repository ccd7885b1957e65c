// Shirts with two fields, for the tests of fitting and comparing.
import likeness { Field }

pub data Shirt { color: Text? = none, cloth: Text? = none }

pub fn color(shirt: Shirt) -> Text? { shirt.color }
pub fn cloth(shirt: Shirt) -> Text? { shirt.cloth }

pub fn shirt_fields() -> List<Field<Shirt>> {
  [Field.category("color", color, weight: 3), Field.category("cloth", cloth)]
}
