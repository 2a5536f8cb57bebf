// A small stock that several modules' tests share.
import ./stock { Material }

pub const price_list = """
  material,model,thickness_mm,price,flow_resistivity,hole_mm,open_percent
  air,air,25,1,,,
  air,air,44,1.50,,,
  wool,allard_champoux,25,3,20000,,
  wool,allard_champoux,50,7,20000,,
  foam,miki,50,12,12000,,
  board,perforated,6,11,,4,1
  """

pub fn materials() -> List<Material> {
  stock.parse(price_list) catch _ { panic("the list is valid") }
}
