import test_tabs { open_tab }
import ../page_helpers { pasted }

test "the code has the calls that were followed, and then those that are suggested" with test_tabs {
  tab = open_tab("/")
  tab.click("Folder → Pdf")
  tab.click("Follow Paper.a4")
  tab.click("As code")
  tab.click("Copy code")
  expect tab.copied() == """
    # Given folder: Folder
    paper = Paper.a4()
    list_file_name = folder.list()
    album = load_all(list_file_name)
    layout = album.contact_sheet(paper)
    pdf = layout.to_pdf()
    """
}

test "there's no code for a way that has an input missing" with test_tabs {
  tab = open_tab("/")
  tab.click("FileName → ShareLink")
  expect tab.is_disabled("As code")
}

test "no variable in the code is a reserved word" with test_tabs {
  tab = pasted("""
    for_name(Name) -> Class
    Class.method() -> Function
    Function.wrap() -> Lambda
    try Name -> Lambda
    """)
  for label in ["As code", "Copy code"] { tab.click(label) }

  expect tab.copied() == """
    # Given name: Name
    class_2 = for_name(name)
    function_2 = class_2.method()
    lambda_2 = function_2.wrap()
    """
}
