// A helper that looks for words which should have been destroyed.
import sql
import server/test_db

// This searches every table and view that the role may read, including Postgres's own and any
// that's added later, for the word "secret" as text or as bytes. Its own text is in
// pg_stat_activity, so it spells the word backward.
const search_for_secrets: Sql = """
  select relname::text from pg_class, reverse('terces') word
  where case when relkind in ('r', 'p', 'v', 'm') and has_table_privilege(oid, 'select')
      and has_schema_privilege(relnamespace, 'usage')
    then xpath_exists('//found', query_to_xml(format(
      'select 1 as found from %s as searched where searched::text ~ %L limit 1',
      oid::regclass, word || ' number|' || encode(convert_to(word, 'utf8'), 'hex')),
      false, false, ''))
  end
  order by 1
  """

pub fn places_with_secrets() -> List<Text> {
  test_db.rows(search_for_secrets).map(row => row[0] else "")
}
