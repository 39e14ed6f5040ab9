import ../reading/details { Details }

pub view DetailsFields(edit details: Details, has_numbers: Bool) {
  <label>"Author" <input placeholder="Marsh & Reed" value={edit @details.author}/></label>
  <label>"Title" <input value={edit @details.title}/></label>
  <div class="columns" style.--column-width="7rem" style.--gap="1rem">
    <label>"Year" <input value={edit @details.year}/></label>
    <label>
      "First page"
      <input placeholder={if has_numbers { "As found" }} value={edit @details.first_page}/>
    </label>
  </div>
}
