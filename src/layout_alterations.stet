// How a new default, type or conversion alters a layout. Field works out what the field becomes.

part of layouts

fn Layout.set_default(edit self, path: Str, default: Value?) fails ChangeError {
  if @list_id_of(path) is not none { fail :list_has_no_default(path) }
  @alter(path, field => field.with_default(default))
}

fn Layout.retype(edit self, path: Str, to: FieldType) fails ChangeError {
  @alter(path, field => field.retyped(to))
}

fn Layout.convert(
  edit self,
  path: Str,
  to: FieldType,
  name: Str,
  conversions: Map<Text, SharedConversion>,
) fails ChangeError {
  conversion = conversions.get(name) else fail :unknown_conversion(name)
  @alter(path, field => field.converted(to, name, conversion))
}

fn Layout.alter(edit self, path: Str, altered: fn(Field) -> Field fails ChangeError)
    fails ChangeError {
  if @list_id_of(path) is some(list) and not @is_plain(list) { fail :list_of_records(path) }
  id = @id_of(path) else fail :no_such_field(path)
  @fields[id] = altered(@fields[id])
}
