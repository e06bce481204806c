// The sizes of a volume, its regions and its blocks, for tests that try several.

pub data Shape { block_size: Size, region_blocks: Size, regions: Size }

pub fn Shape.region_size(self) -> Size { @block_size * @region_blocks }

pub fn Shape.size(self) -> Size { @regions * @region_size() }

pub fn Shape.blocks_for(self, bytes: Int) -> Int { (bytes + @block_size - 1) / @block_size }
